// Sender Reputation Desk: a console for outgoing mail, with a simulated week to work through.
import widgets/shortcuts
import widgets/toasts
import ./commands
import ./desk
import ./journal { Journal }
import ./keeper
import ./rules/mail { Message }
import ./rules/outcome
import ./rules/receiver { Receiver }
import ./rules/schedule { Schedule }
import ./rules/week { Week }
import ./views/banner { Banner }
import ./views/customer_file { CustomerFile }
import ./views/debrief { Debrief }
import ./views/details { Details }
import ./views/figures { Figures }
import ./views/flow_map { FlowMap }
import ./views/help { Help }
import ./views/new_week { NewWeekDialog }
import ./views/orders
import ./views/suspects { Suspects }
import ./views/top_bar { TopBar }
import ./views/trail { TrailPanel }

// The page gives no orders of its own, which could carry one provider's trouble to the others. They
// come from her controls, from a saved week, or from the debrief's own copy of the week.
claim never uses Week.decide except [desk.decide, Week.replay, outcome.by_the_book]

claim never uses desk.decide except [
  orders.IsolateButton,
  orders.PauseButton,
  orders.ResendButton,
  orders.AddressPicker,
]

// Nor can the running clock slip an order into a save, and load that.
claim never uses Journal.replay except [
  keeper.opening_week,
  desk.start_week,
  keeper.follow_other_tab,
]

// Only the dialog that asks her can replace her week.
claim never uses desk.start_week except [NewWeekDialog]

// The providers' opinions, and which lists were bought, only come out in the report, and there's no
// report before Friday evening. Until then they show in nothing but replies and complaints.
claim never uses Receiver.opinion except [Receiver.answer, Receiver.end_tick]
claim never uses Receiver.opinions_of except [outcome.report]
claim never uses Schedule.is_bought except [outcome.report]
claim never uses Message.recipient except [Receiver.answer]

// Only the clock, a replay and the report move a week on, so nothing else can run a copy to Friday.
claim never uses Week.advance_to except [
  desk.advance,
  keeper.follow_other_tab,
  Week.replay,
  outcome.report,
]

view Page() {
  var listener = shortcuts.Listener()

  <div
    on.keydown={
      if @listener.press(event, commands.all) is some(chosen) { commands.perform(chosen) }
    }
  >
    <TopBar/>
    <main class="desk">
      if desk.report is some(report) { <Debrief report={report}/> } else { <Banner/> }
      <Figures/>
      <div class="board">
        <FlowMap/>
        <Suspects/>
        <TrailPanel/>
      </div>
      <Details/>
    </main>
    if desk.dialog is some(open) {
      match open {
        :file(sender) => <CustomerFile sender={sender}/>
        :new_week => <NewWeekDialog/>
        :help => <Help/>
      }
    }
    <toasts.ToastList/>
  </div>
}
