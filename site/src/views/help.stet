// How the desk works.
import widgets/dialog
import widgets/shortcuts
import ../commands
import ../desk

pub view Help() {
  <dialog.Sheet side={:right} aria-label="How the desk works" on.close={desk.close_dialog()}>
    <div class="stack">
      <div class="row">
        <h2>"How the desk works"</h2>
        <button class="end" on.click={desk.close_dialog()}>"Close"</button>
      </div>
      <Topic title="Providers keep score">
        "Each has a hidden opinion of each of your addresses. "
        "Bounces and complaints lower it, and clean mail raises it. "
        "The lower it is, the more mail they refuse, from everyone who shares that address."
      </Topic>
      <Topic title="Complaints come late">
        "They take two to ten hours, so whoever is sending as they arrive may be innocent. "
        "Bounces are an earlier clue, but an honest customer's old list bounces too."
      </Topic>
      <Topic title="Receipts and bulk mail">
        "Each customer has two streams, and each stream has its own address. "
        "Receipts, such as tickets, trickle out all day. Newsletters and promotions are bulk mail. "
        "Receipts go first, but on one address the two share its pace, its allowance and its reputation. "
        "A bounce or a complaint in either stream stops both to that recipient."
      </Topic>
      <Topic title="You decide">
        "Choose a customer's name to pause a campaign or move either stream. "
        "A pause won't stop their next bad campaign. Isolating their bulk mail contains it, but slows their good newsletters too. Their receipts stay where they are. "
        "Your score is the part of the wanted mail that arrives within an hour."
      </Topic>
      <Topic title="Expired mail">
        "Mail that waits for a day expires. In a customer's file, Resend puts a campaign's expired mail from the last 24 hours at the back of the queue, for another day. "
        "It never counts as on time, but it can still arrive, so clear the jam first."
      </Topic>
      <Topic title="The desk does the rest">
        "It paces each route, and keeps new addresses within their allowance. "
        "It never sends a customer's mail to someone who bounced it or complained about them. "
        "Each provider has its own queue, so one's refusals never hold up another's mail."
      </Topic>
      <shortcuts.Sheet commands={commands.all}/>
    </div>
  </dialog.Sheet>
}

view Topic(title: Str, children: view()) {
  <div><h3>{title}</h3><p>children()</p></div>
}
