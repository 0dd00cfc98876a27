// What has been found, and what's still to find.
import icons { Icon }
import ./game
import ./remarks
import ./rules/rumor

pub view PlacesView() {
  live word = rumor.latest(game.voyage)

  <ul class="places" aria-label="Places to find">
    for index, place in game.voyage.delta.places key index {
      arrival = game.voyage.arrival_at(index)
      is_sea = place.site.kind == :sea
      <li class.found={arrival is not none} class.rumored={@word?.place == index}>
        <Icon name={if is_sea { icons.sailboat } else { icons.house }}/>
        <div>
          if arrival is some(minute) {
            {place.site.name} <small>{remarks.day_and_hour(minute)}</small>
          } else if @word is some(word) and word.place == index {
            {place.site.name} <small>"said to lie {remarks.whereabouts(word, game.voyage)}"</small>
          } else {
            {if is_sea { place.site.name } else { "A village" }} <small>"no word yet"</small>
          }
        </div>
      </li>
    }
  </ul>
}
