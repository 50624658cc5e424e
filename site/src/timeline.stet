// The plan as a picture. Each newscast has a lane, with its stories as bars and a flag at its
// airtime, so the gap between the two is the time to spare, apart from the breaks that are shaded.
import locale
import ../../share/shown_break { Pause }
import ../../src/board { Board, Newscast, Slot }
import ./scale { Scale, covering }

pub view Timeline(board: Board) {
  live slots = if board.job is some(job) { [job.slot] + board.line } else { board.line }
  live scale = scale_for(@slots, board.now)
  live lanes = board.newscasts.filter(newscast => {
    board.now < newscast.airs_at <= @scale.end
      or @slots.any(slot => slot.story.airs_at == newscast.airs_at)
  })

  if not @slots.is_empty() {
    <div class="card timeline" role="img" aria-label="A timeline of the stories in the lineup">
      <div class="lane">
        <span></span>
        <div class="hours">
          for tick in @scale.ticks() key tick.ms() {
            <span style.left="{@scale.percent(tick)}%">{locale.moment_time(tick)}</span>
          }
        </div>
      </div>
      for newscast in @lanes {
        <Lane newscast={newscast} slots={@slots} scale={@scale} board={board}/>
      }
    </div>
  }
}

fn scale_for(slots: [Slot], now: Moment) -> Scale {
  // Neither a job that was left running overnight nor a distant airtime may squeeze out the rest.
  first = max(now - 2h, min(now, slots.first()?.starts_at else now))
  last = slots.map(slot => max(slot.ready_at, min(slot.story.airs_at, slot.ready_at + 2h))).max()
    else now
  covering(first, last, locale.utc_offset(now) else 0s)
}

view Lane(newscast: Newscast, slots: List<Slot>, scale: Scale, board: Board) {
  live started_ticket = board.job?.slot.story.booking.ticket

  <div class="lane">
    <span class="name">{newscast.name}</span>
    <div class="track">
      <span class="before-air" style.width="{scale.percent(newscast.airs_at)}%"></span>
      for tick in scale.ticks() key tick.ms() {
        <span class="tick" style.left="{scale.percent(tick)}%"></span>
      }
      for slot in slots if slot.story.airs_at == newscast.airs_at key slot.story.booking.ticket {
        <Bar slot={slot} scale={scale} is_started={slot.story.booking.ticket == @started_ticket}/>
      }
      for pause in board.breaks key pause.id() { <Shade pause={pause} scale={scale}/> }
      if scale.start <= newscast.airs_at <= scale.end {
        <span
          class="flag"
          style.left="{scale.percent(newscast.airs_at)}%"
          data-tip="{newscast.name} airs at {locale.moment_time(newscast.airs_at)}"
        ></span>
      }
      // This is last, so that it's drawn on top.
      <span class="now" style.left="{scale.percent(board.now)}%"></span>
    </div>
  </div>
}

view Bar(slot: Slot, scale: Scale, is_started: Bool) {
  live left = scale.percent(slot.starts_at)
  live span = "{locale.moment_time(slot.starts_at)} to {locale.moment_time(slot.ready_at)}"

  <span
    class="bar"
    class.mine={slot.story.is_mine}
    class.started={is_started}
    class.late={slot.outlook is not :spare(_)}
    style.left="{@left}%"
    style.width="{scale.percent(slot.ready_at) - @left}%"
    data-tip="{slot.story.booking.slug} ({slot.story.reporter}), {@span}"
  >
    <span class="slug">{slot.story.booking.slug}</span>
  </span>
}

view Shade(pause: Pause, scale: Scale) {
  live left = scale.percent(pause.starts_at())
  live width = scale.percent(pause.ends_at) - @left
  live span = "{locale.moment_time(pause.starts_at())} to {locale.moment_time(pause.ends_at)}"

  if @width > 0.0 {
    <span
      class="shade"
      style.left="{@left}%"
      style.width="{@width}%"
      data-tip="{pause.name()}, {@span}"
    ></span>
  }
}
