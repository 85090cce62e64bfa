// A queue for deciding whether a supplier's hotel room can be sold as one of the catalog's.
import icons { Icon }
import ./queue/queue { Queue }

view Page() {
  <div class="app">
    <header class="masthead">
      <h1><Icon name={icons.key_round}/>"Is It the Same Room?"</h1>
    </header>
    <main><Queue/></main>
  </div>
}
