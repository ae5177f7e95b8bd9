// The charts of how many rounds of clarification threads take.
import ../../src/rounds { ClosedThread, Figures, Spread, TopicSpread }

const band_labels: List<Text> = ["No rounds", "1 round", "2 rounds", "3 or more rounds"]

fn average(spread: Spread) -> F64? {
  if spread.threads == 0 { none } else { F64(spread.rounds) / F64(spread.threads) }
}

fn average_text(spread: Spread) -> Text { average(spread)?.to_fixed(2) else "–" }

fn percent(part: Int, whole: Int) -> F64 { 100.0 * F64(part) / F64(max(1, whole)) }

pub view Averages(figures: Figures) {
  <dl class="stats">
    <Average label="Average rounds" spread={figures.all}/>
    <Average label="With up-front answers" spread={figures.with_answers}/>
    <Average label="Without them" spread={figures.without_answers}/>
  </dl>
}

view Average(label: Str, spread: Spread) {
  <div>
    <dt>{label}</dt>
    <dd class="figure">{average_text(spread)}</dd>
    <dd>{spread.threads.with_noun("closed thread", "closed threads")}</dd>
  </div>
}

// A bar for each topic, split by how many rounds its threads took. The slowest comes first.
pub view TopicBars(by_topic: [TopicSpread]) {
  <ul class="bars">
    for topic in slowest_first(by_topic) {
      <li>
        <a href="/topics/{topic.id}">{topic.name}</a>
        <Bar spread={topic.spread}/>
        <span class="number">
          <strong class="figure">{average_text(topic.spread)}</strong>
          <small class="muted">" on average"</small>
        </span>
      </li>
    }
  </ul>
  <ul class="legend">
    for band, label in band_labels key band {
      <li><span class="swatch band-{band}"></span>{label}</li>
    }
  </ul>
}

fn slowest_first(take by_topic: List<TopicSpread>) -> List<TopicSpread> {
  by_topic.sort_with((a, b) => (average(a.spread) else -1.0) > (average(b.spread) else -1.0))
  by_topic
}

view Bar(spread: Spread) {
  <div class="bar">
    if spread.threads == 0 { <small class="muted">"No closed threads yet"</small> }
    for band, count in spread.bands key band {
      if count == 0 { continue }
      label = "{band_labels[band]}: {count.with_noun("thread", "threads")}"
      <span
        class="band-{band}"
        style.width="{percent(count, spread.threads)}%"
        role="img"
        aria-label={label}
        title={label}
      >
        "{count}"
      </span>
    }
  </div>
}

// A column for each thread, as tall as its rounds.
pub view ThreadColumns(threads: [ClosedThread]) {
  live most = threads.map(thread => thread.rounds).max() else 0

  if threads.is_empty() {
    <p class="empty">"The chart begins when a thread here is closed."</p>
    return
  }
  <div class="trend">
    for thread in threads {
      label = "{thread.title}: {thread.rounds.with_noun("round", "rounds")}"
      <a
        href="/threads/{thread.id}"
        class.with-answers={thread.has_up_front_answers}
        aria-label={label}
        title={label}
      >
        "{thread.rounds}"
        <span class="column" style.height="{percent(thread.rounds, @most)}%"></span>
      </a>
    }
  </div>
  <ul class="legend">
    <li class="with-answers"><span class="swatch column"></span>"posted with up-front answers"</li>
    <li><span class="swatch column"></span>"posted without"</li>
  </ul>
}
