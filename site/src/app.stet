// Sender Reputation Desk: a console for outgoing mail, with a simulated week to work through.
import ./views/figures { Figures }
import ./views/top_bar { TopBar }

view Page() {
  <div>
    <TopBar/>
    <main class="desk">
      <Figures/>
    </main>
  </div>
}
