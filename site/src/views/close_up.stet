// Draws an episode. A block's width is its length and its height is its share, so its area is its
// downtime.
import ../rules/episodes { Episode }
import ../rules/spans { Minute, Span, minutes_a_day }
import ../rules/units { Share }
import ../words

table Treatment | label: Str {
  counted       | "Counted"
  overlapped    | "Overlap"
  excused       | "Excused"
}

pub view CloseUp(episode: Episode, ...figure) {
  whole = episode.span

  <figure class="close-up" ...>
    <figcaption>
      <strong>"Minute by minute, {words.times(whole)}"</strong>
      for treatment in Treatment.all {
        <span class="key"><i class={treatment.name}></i>{treatment.label}</span>
      }
    </figcaption>
    for item in episode.items key item.outage.id {
      outage = item.outage
      <span class="label">"{outage.title} "<small>{words.percent(outage.share)}</small></span>
      <div class="lane">
        // Whatever the other blocks leave uncovered is overlap.
        <Block treatment={:overlapped} span={item.span} share={outage.share} whole={whole}/>
        if item.excused_span is some(span) {
          <Block treatment={:excused} span={span} share={outage.share} whole={whole}/>
        }
        for run in episode.runs.filter(it => it.outage == outage.id) key run.span.from {
          <Block treatment={:counted} span={run.span} share={run.share} whole={whole}/>
        }
      </div>
    }
    <strong class="label">"What counts"</strong>
    <div class="lane result">
      for run in episode.runs key run.span.from {
        <Block treatment={:counted} span={run.span} share={run.share} whole={whole}/>
      }
    </div>
    <div class="axis">
      for minute in ticks(episode) {
        <small style.left="{across(minute, whole)}%">{tick_label(minute, whole)}</small>
      }
    </div>
    <p class="sum">{working(episode)}</p>
  </figure>
}

view Block(treatment: Treatment, span: Span, share: Share, whole: Span) {
  <i
    class={treatment.name}
    style.left="{across(span.from, whole)}%"
    style.right="{(100.0 - across(span.to, whole)).round_to(1)}%"
    style.height="{F64(share)}%"
  ></i>
}

// How far through the span this minute is, as a percentage.
fn across(minute: Minute, whole: Span) -> F64 {
  (100.0 * F64(Int(minute) - Int(whole.from)) / F64(whole.minutes())).round_to(1)
}

// The two ends, and each change between them that has room for its label.
fn ticks(episode: Episode) -> List<Minute> {
  whole = episode.span
  room = whole.minutes().ceil_div(6)
  var chosen: List<Minute> = [whole.from]
  for minute in episode.runs.flat_map(run => [run.span.from, run.span.to]) {
    gap = min(Int(minute) - Int(chosen[chosen.size - 1]), Int(whole.to) - Int(minute))
    if gap >= room { chosen.push(minute) }
  }

  chosen + [whole.to]
}

fn tick_label(minute: Minute, whole: Span) -> Text {
  if whole.minutes() < minutes_a_day {
    minute.clock()
  } else {
    "{words.day(minute)}\n{minute.clock()}"
  }
}

fn working(episode: Episode) -> Text {
  if episode.runs.is_empty() { return "All of it is excused." }
  terms =
    episode.runs.map(run => "{run.span.minutes().with_commas()} min × {words.percent(run.share)}")
  "{terms.join(" + ")} = {words.minutes(episode.counted())}"
}
