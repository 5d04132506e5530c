// The Pig's Best Guess, a game of sniffing and digging for truffles on a map of shifting odds.
import ./views/hunting { Hunting }

view Page() {
  <main class="dark">
    <header class="masthead">
      <h1>"The Pig’s Best Guess"</h1>
    </header>
    <Hunting/>
  </main>
}
