// Small marks that several panels share.
import ../rules/evidence { Evidence }

pub view VerdictBadge(found: Evidence) {
  match found.verdict() {
    :spoiling => <span class="badge danger">"Spoiling"</span>
    :watch => <span class="badge warning">
      if found.has_many_bounces() { "Bouncing" } else { "Watch" }
    </span>
    :clean => <span class="badge success">"Clean"</span>
    :too_little_mail => <span class="badge">"Too little to say"</span>
  }
}
