// The questions to answer at a stop, each with what its answer means for the class.
import ../dry_run
import ../rules/checks { Answer, Count, Question, max_count }
import ../rules/stops { StayMinutes, Stop, longest_stay }
import ../words
import ./steady
import ./stepper { Stepper }

pub view Checklist(stop: Stop) {
  fn set_stay(minutes: Int?) {
    dry_run.change_stop(stop.id, :stay(StayMinutes.of(minutes else return) else return))
  }

  <ul class="settings" id="checks">
    for question in stop.kind.questions() { <Check stop={stop} question={question}/> }
    <li>
      <div><b>"Minutes to spend here"</b><small>"On top of queues and the head count"</small></div>
      <Stepper
        label="Minutes to spend here"
        number={stop.stay}
        least={0}
        most={longest_stay}
        step={5}
        on.set={set_stay(value)}
      />
    </li>
  </ul>
  <textarea
    aria-label="Notes"
    rows="1"
    placeholder="Anything else to remember?"
    value={stop.note}
    on.input={dry_run.change_stop(stop.id, :note(value))}
  ></textarea>
}

view Check(stop: Stop, question: Question) {
  live answer = stop.answers.get(question)

  fn give(given: Answer) { dry_run.change_stop(stop.id, :answer(question, given)) }

  fn choose(given: Answer) {
    steady.hold()
    give(given)
  }

  fn give_count(number: Int?) {
    counted = number else return dry_run.change_stop(stop.id, :unanswer(question))
    give(:count(Count.of(counted) else return))
  }

  <li class="check">
    <div>
      <b>{question.text}</b>
      if stop.queue_for(question) is some(queue) {
        <small>
          "{queue.label}: {words.minutes(queue.minutes(dry_run.trip.pace))}"
          if not stop.has_answered(question) { ", guessing {queue.at_once}" }
        </small>
      }
      if @answer is some(answer)
          and question.advice(answer, dry_run.trip.pace.children) is some(advice) {
        <small class="warning">{advice}</small>
      }
    </div>
    if question.is_counted {
      <Stepper
        label={question.text}
        number={if @answer is some(:count(count)) { count } else { none }}
        least={0}
        most={max_count}
        on.set={give_count(value)}
      />
    } else {
      <div class="choices" role="group" aria-label={question.text}>
        <button aria-pressed={@answer == :yes} on.click={choose(:yes)}>"Yes"</button>
        <button aria-pressed={@answer == :no} on.click={choose(:no)}>"No"</button>
      </div>
    }
  </li>
}
