// What a closed job's workers acknowledged, as their briefing showed it then, and its go-aheads.
import locale
import ../../src/go_aheads { PastGoAhead }
import ../../src/history { Fate, Receipt }
import ../../src/records { Record }
import ./ranges { DepthFrom, Position }
import ./words

pub view RecordLists(record: Record) {
  live has_changed_hands = not record.handovers.is_empty()
  live workers = if @has_changed_hands { "its workers" } else { record.job.worker }

  <h2>"What {@workers} acknowledged"</h2>
  if record.latest.is_empty() { <p class="empty">"No notes were acknowledged."</p> }
  <ul class="notes record">
    for given in record.latest key given.stamp.note_id {
      <ReceiptRow given={given} names_worker={@has_changed_hands}/>
    }
  </ul>
  if not record.superseded.is_empty() {
    <h2>"Earlier acknowledgements"</h2>
    <ul class="notes superseded">
      for i, given in record.superseded.reversed() key i {
        <ReceiptRow given={given} names_worker={@has_changed_hands}/>
      }
    </ul>
  }
  if not record.go_aheads.is_empty() {
    <h2>"Go-aheads"</h2>
    <ul class="notes past-go-aheads">
      for past in record.go_aheads.reversed() key past.given.position {
        <GoAheadRow past={past}/>
      }
    </ul>
  }
  <p class="byline">"The drawing shows the wall as it's known today."</p>
}

view ReceiptRow(given: Receipt, names_worker: Bool) {
  <li class="note">
    <div>
      <h3><a href="/notes/{given.stamp.note_id}">{given.title}</a></h3>
      if given.shown is some(shown) {
        <p class="position"><Position rect={shown.position}/></p>
        if shown.sounding?.depth is some(depth) {
          <p class="depth"><DepthFrom start={depth.start} end={depth.end} room={shown.room}/></p>
        }
        if not shown.remarks.is_blank() { <p class="remarks">{shown.remarks}</p> }
        <p class="byline">"{shown.kind.label} · seen from the {shown.room} side"</p>
        if shown.sounding is some(sounding) { <p class="reach">{words.reach(sounding)}</p> }
        <div class="row">
          <span class="badge gap" class.danger={shown.gap == 0}>{words.gap(shown.gap)}</span>
        </div>
      } else {
        <p class="muted">"The rest of what the briefing showed wasn't kept."</p>
      }
      <p class="byline">
        if names_worker { "Acknowledged by {given.worker}, " } else { "Acknowledged " }
        {locale.date_time(given.at)}
      </p>
      if fate_in_words(given.fate) is some(fate) { <p class="warning">{fate}</p> }
      if given.is_wall_revised {
        <p class="warning">"The wall's size or rooms have changed since."</p>
      }
      if given.is_job_revised {
        parts = if given.shown?.sounding is none {
          "area or margin"
        } else {
          "area, hole or margin"
        }
        <p class="warning">"The job's {parts} was changed afterwards."</p>
      }
    </div>
  </li>
}

table fate_in_words(fate: Fate) -> Str? {
  :untouched           => none
  :changed             => "The note has changed since."
  :retired             => "The note has been retired since."
  :changed_and_retired => "The note has changed since, and has been retired."
  :brought_back        => "The note has been retired since, and brought back."
}

view GoAheadRow(past: PastGoAhead) {
  live given = past.given

  <li class="note">
    <div>
      <h3><a href="/notes/{@given.note_id}">{@given.title}</a></h3>
      <p>"“{@given.reason}”"</p>
      <p class="byline">"Given by {@given.giver}, {locale.date_time(@given.at)}"</p>
      match past.outcome {
        :stood => <p>"Still stood when the job closed."</p>
        :lapsed => <p class="warning">"Had lapsed when the job closed."</p>
        :withdrawn(person, at) => <p class="warning">
          "Withdrawn by {person}, {locale.date_time(at)}"
        </p>
      }
    </div>
  </li>
}
