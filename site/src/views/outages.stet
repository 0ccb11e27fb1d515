// The times when a chiller was out for maintenance, which no alternative may use it in.
import icons { Icon }
import ../desk
import ../files/timestamp
import ../rules/log { Log }
import ../rules/settings { Outage }
import ../rules/study { Study }
import ../words

pub view Outages(study: Frozen<Study>, clock_note: Text?) {
  <section class="panel" id="outages" aria-label="Outages" tabindex="-1">
    <hgroup>
      <h2>"Maintenance outages"</h2>
      <p>
        "No alternative uses a chiller while it's out. "
        "If its readings are blank then, it's taken to draw nothing, and makes no gap."
      </p>
    </hgroup>
    if study.settings.outages.is_empty() {
      <p class="note">"There are none, so every chiller is taken to be available throughout."</p>
    } else {
      <ul class="list">
        for outage in study.settings.outages key "{outage.chiller} {outage.from} {outage.to}" {
          <OutageRow study={study} outage={outage}/>
        }
      </ul>
    }
    <NewOutage log={study.log} clock_note={clock_note}/>
  </section>
}

view OutageRow(study: Frozen<Study>, outage: Outage) {
  name = study.log.chillers[outage.chiller].name
  (from, to) = study.log.positions_touching(outage.from, outage.to)
  minutes_run = study.duties[outage.chiller].running.between(from, to) * study.log.interval

  <li class="chiller-{outage.chiller}">
    <div>
      <strong>{name}</strong>
      <small>"{words.moment(outage.from)} to {words.moment(outage.to)}"</small>
      if minutes_run > 0 {
        <small class="is-rapid">
          "The log shows it running for {words.duration(minutes_run)} of this."
        </small>
      }
    </div>
    <button
      class="icon ghost"
      aria-label="Remove the outage of {name} from {words.moment(outage.from)}"
      on.click={desk.remove_outage(outage)}
    >
      <Icon name={icons.x}/>
    </button>
  </li>
}

view NewOutage(log: Log, clock_note: Text?) {
  var chiller = 0
  var from = ""
  var to = ""
  var mistake = ""

  fn add() {
    outage = read_outage(log, @chiller, @from, @to) catch error {
      @mistake = error.message
      return
    }

    desk.change_settings(:add(outage))
    (@from, @to, @mistake) = ("", "", "")
  }

  <form aria-label="New outage" on.submit={add()}>
    <div class="fields">
      <label>
        "Chiller"
        <select value={edit @chiller}>
          for index, each in log.chillers key index { <option value={index}>{each.name}</option> }
        </select>
      </label>
      <label>"Out from" <input type="datetime-local" value={edit @from}/></label>
      <label>"Back at" <input type="datetime-local" value={edit @to}/></label>
    </div>
    if clock_note is some(note) {
      <p class="note">"{note} Enter outages on that clock too."</p>
    }
    <footer>
      <button>"Add outage"</button>
      <span class="is-rapid" id="mistake" role="status">{@mistake}</span>
    </footer>
  </form>
}

data Mistake { message: Text }

fn read_outage(log: Log, chiller: Int, from_text: Str, to_text: Str) -> Outage {
  (some(from), some(to)) = (timestamp.parse(from_text)?.minute, timestamp.parse(to_text)?.minute)
    else fail Mistake { message: "Give a date and a time for both ends." }

  if to <= from {
    fail Mistake { message: "It has to come back after it goes out." }
  }

  (first, end) = (log.minute_at(0), log.minute_at(log.size()))
  if to <= first or end <= from {
    fail Mistake { message: "That's outside this log, which covers {words.period(first, end)}." }
  }

  Outage { chiller, from, to }
}
