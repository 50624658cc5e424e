// A break as the page has it. The one that's saved is `break_time.Break`.

pub const max_break_minutes = 240

// A form shows the message that follows each `where`.
pub type BreakName = Text
  where not it.is_blank() and it.char_count() <= 40, "Name the break, in up to 40 characters."

pub type BreakMinutes = Int where 1 <= it <= 240, "A break lasts 1 to 240 minutes."

// What a form adds or changes.
pub data Details { name: BreakName, starts_at: Moment, minutes: BreakMinutes }

// What someone saw when they decided to end or remove a break. Its stage isn't here, since that
// changes harmlessly as time passes.
pub data ListedBreak { key id: Text, details: Details }

pub type Stage = to_come | under_way | over

// A break with its place in the plan. One that's over is only sent while the job that it paused is
// still in the suite. `listed` is for sending back to the server, so read its parts by the methods.
pub data Pause { listed: ListedBreak, ends_at: Moment, stage: Stage }

pub fn Pause.id(self) -> Str { @listed.id }

pub fn Pause.name(self) -> Str { @listed.details.name }

pub fn Pause.starts_at(self) -> Moment { @listed.details.starts_at }

pub fn Pause.minutes(self) -> BreakMinutes { @listed.details.minutes }
