// Sender Reputation Desk: a console for outgoing mail, with a simulated week to work through.
import widgets/toasts
import ./desk
import ./views/banner { Banner }
import ./views/customer_file { CustomerFile }
import ./views/debrief { Debrief }
import ./views/details { Details }
import ./views/figures { Figures }
import ./views/flow_map { FlowMap }
import ./views/new_week { NewWeekDialog }
import ./views/suspects { Suspects }
import ./views/top_bar { TopBar }
import ./views/trail { TrailPanel }

view Page() {
  <div>
    <TopBar/>
    <main class="desk">
      if desk.week.is_over() { <Debrief/> } else { <Banner/> }
      <Figures/>
      <div class="board">
        <FlowMap/>
        <Suspects/>
        <TrailPanel/>
      </div>
      <Details/>
    </main>
    if desk.dialog is some(open) {
      match open {
        :file(sender) => <CustomerFile sender={sender}/>
        :new_week => <NewWeekDialog/>
      }
    }
    <toasts.ToastList/>
  </div>
}
