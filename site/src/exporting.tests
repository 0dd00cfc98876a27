import test_tabs { BrowserTab }
import ./playing { after, save_elsewhere, set_out }
import ./rules/grid { Cell }
import ./rules/voyage { Act }

with test_tabs

fn picture_after(tab: BrowserTab, acts: [Act]) -> List<u8> {
  save_elsewhere(tab, after(acts))
  playing.download_chart(tab).body
}

test "the picture has a sounding, and is the same whichever tide that was taken on" {
  set_time_limit(2m)
  tab = set_out()
  cast = Act.cast(Cell { x: 54, y: 114 })
  at_half_tide = picture_after(tab, [cast])
  are_alike = [
    picture_after(tab, [:wait(558), cast]) == at_half_tide,
    picture_after(tab, [:wait(2)]) == at_half_tide,
  ]
  expect are_alike == [true, false]
}
