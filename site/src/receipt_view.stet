// What takes the bench's place once a job is done.
import browser
import icons { Icon }
import widgets/toasts
import ./game { Game }
import ./pay
import ./saving
import ./workbench

const most_words_listed = 6

pub view Receipt() {
  live trace_count = workbench.game.trace_count

  <footer class="bench receipt">
    <Stars count={pay.stars(@trace_count)}/>
    <div class="advice" role="status">
      <p>"Untangled with {describe_win(workbench.game)}. You earned ${workbench.earnings}."</p>
      <small>{describe_other_words(workbench.other_words)}</small>
    </div>
    <div class="tools">
      <button on.click={share()}><Icon name={icons.link}/>"Challenge a friend"</button>
      if saving.book.next_job(workbench.job) is some(next) {
        <button class="primary" on.click={workbench.open_next(next)}>
          "Next job"<Icon name={icons.arrow_right}/>
        </button>
      }
    </div>
  </footer>
}

pub view Stars(count: Int) {
  <span class="stars" role="img" aria-label="{count} of {pay.most_stars} stars">
    for star in 0..pay.most_stars { <Icon name={icons.star} class.earned={star < count}/> }
  </span>
}

fn describe_win(game: Game) -> Text {
  count = game.trace_count
  traces = if count == 0 { "no traces" } else { count.with_noun("trace", "traces") }
  if game.power == :off { "the power off and {traces}" } else { traces }
}

fn describe_other_words(words: [Text]) -> Text {
  if words.is_empty() { return "No other words would have worked." }
  listed = words[..min(words.size, most_words_listed)].join(", ")
  more = if words.size > most_words_listed {
    " and {words.size - most_words_listed} more"
  } else {
    ""
  }

  "Other answers use {listed}{more}."
}

action share() {
  skip if running

  link = "{window.location.origin}{window.location.pathname}?job={workbench.job.id()}"
  boast = "I untangled {workbench.job.title()} in the Tangled Patch Room with {describe_win(workbench.game)}."
  if await Clipboard.write("{boast} Your turn: {link}") {
    toasts.show("Copied your result, with a link to this job.", kind: :success)
  } else {
    toasts.show("That couldn’t be copied. The link is {link}", kind: :error, duration: 0s)
  }
}
