// An order's history, newest first.
import locale
import ../../src/history { Entry, Happening, Restoring }
import ./wording

pub view HistoryCard(entries: List<Entry>) {
  <div class="card stack">
    <h2>"History"</h2>
    <ol id="history">
      for entry in entries {
        <li>
          <p>{sentence(entry.what)}</p>
          if remark(entry.what) is some(words) { <blockquote>{words}</blockquote> }
          <small class="muted">"{entry.by} · {locale.date_time(entry.at)}"</small>
        </li>
      }
    </ol>
  </div>
}

fn sentence(what: Happening) -> Text {
  match what {
    :placed => "Ordered"
    :measured(measuring) => "Measured at {wording.girths(measuring.body)}"
    :confirmed(quote) => "Confirmed: {wording.quote(quote)}"
    :questioned(_) => "Asked for a check"
    :held => "Put on hold by a change to the size chart"
    :moved(day) => "Wedding moved to {locale.date(day)}"
    :cut => "Cut"
    :tried_on(tried) =>
      "Tried on at {wording.girths(tried.round.body)}. {wording.round(tried.round)}"
    :approved(round) => "Approved. {wording.round(round)}"
    :declined => "Declined the work"
    :altered(round) => "Altered. {wording.work(round)}"
    :ready => "Finished"
    :canceled => "Canceled"
    :restored(restoring) => restored(restoring)
    :caught_up(body) => "Updated to {wording.girths(body)}, since a fitting for another gown had replaced its measurements"
  }
}

fn restored(restoring: Restoring) -> Text {
  var words = "Restored"
  if restoring.newer_figures is some(body) {
    words += ", with the newer measurements of {wording.girths(body)}"
  }

  if restoring.is_held { words += ". On hold until it's confirmed again" }
  words
}

fn remark(what: Happening) -> Text? {
  match what {
    :measured(measuring) if not measuring.note.is_blank() => measuring.note
    :tried_on(tried) if not tried.note.is_blank() => tried.note
    :questioned(message) => message
    else => none
  }
}
