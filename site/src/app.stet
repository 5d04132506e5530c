// The Pig's Best Guess, a game of sniffing and digging for truffles on a map of shifting odds.
import ./rules/hunt { Hunt }
import ./views/map { WoodMap }

var hunt = Hunt.in_wood(7)

view Page() {
  <main>
    <h1>"The Pig’s Best Guess"</h1>
    <WoodMap wood={@hunt.now.wood}/>
  </main>
}
