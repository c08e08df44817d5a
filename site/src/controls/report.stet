// The report on a shift that has ended.
import icons { Icon }
import ../game/attempt { Attempt, Ending }
import ../game/weather { clock_text }
import ../session
import ./debrief

pub view Report(attempt: Attempt, ending: Ending) {
  trips = session.trips

  <div class="result" class.won={ending == :won}>
    if attempt.stars() is some(count) { <StarRow count={count}/> }
    // A key that was meant for the grid mustn't press a button here.
    <h2 tabindex="-1" autofocus>{debrief.headline(ending)}</h2>
    <p>"{attempt.shift.title} · {clock_text(session.game.time)}"</p>
  </div>
  <ul class="findings">
    for finding in debrief.findings(attempt, session.game) { <li>{finding}</li> }
    <li class="word-on-best">
      {debrief.word_on_best(attempt, session.bests.at(attempt.shift), session.is_new_best)}
      if session.is_new_best and session.are_bests_unsaved {
        " This browser couldn't store it, so it will be lost when you leave."
      }
    </li>
  </ul>
  <section class="trips">
    <h3>"Trips"</h3>
    if trips.first.is_empty() {
      <p class="muted">"No line tripped."</p>
    } else {
      <ol>
        for at, trip in trips.first key at {
          <li>
            <b>"{trip.line.name()} "</b>
            <time>"{clock_text(trip.time)} "</time>
            <span>{debrief.explain(trip.surge)}</span>
          </li>
        }
      </ol>
    }
    if trips.more > 0 {
      <p class="muted">"And {trips.more.with_noun("more trip", "more trips")}."</p>
    }
  </section>
}

pub view StarRow(count: Int) {
  <span class="stars" role="img" aria-label={count.with_noun("star", "stars")}>
    for star in 1..=3 {
      <span class.earned={star <= count}>
        <Icon name={icons.star} fill={if star <= count { "currentColor" } else { "none" }}/>
      </span>
    }
  </span>
}
