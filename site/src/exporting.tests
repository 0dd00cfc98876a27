import test_tabs { BrowserTab }
import ./playing { after, set_out }
import ./rules/grid { Cell }
import ./rules/voyage { Act }
import ./stored { save_elsewhere }

with test_tabs

fn picture_after(tab: BrowserTab, acts: [Act]) -> List<u8> {
  save_elsewhere(tab, after(acts))
  playing.download_chart(tab).body
}

test "the picture has a sounding, and is the same whichever tide that was taken on" {
  set_time_limit(2m)
  tab = set_out()
  cast = Act.cast(Cell { x: 54, y: 114 })
  at_half_tide = picture_after(tab, [cast])
  are_alike = [
    picture_after(tab, [:wait(558), cast]) == at_half_tide,
    picture_after(tab, [:wait(2)]) == at_half_tide,
  ]
  expect are_alike == [true, false]
}

test "the picture has the track" {
  set_time_limit(2m)
  tab = set_out()

  // The boat has been to the same spots in each, and so has seen the same reeds.
  (north, east, south, west) =
    (Act.pole(:north), Act.pole(:east), Act.pole(:south), Act.pole(:west))
  open_square = picture_after(tab, [north, east, south])
  are_alike = [
    picture_after(tab, [:wait(60), north, east, south]) == open_square,
    picture_after(tab, [north, east, south, west]) == open_square,
  ]
  expect are_alike == [true, false]
}
