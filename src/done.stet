// What the baker has already done, when a bake is under way.
import ./clock { Minute }
import ./dough { Temperature }
import ./recipe { Jarful }
import ./schedule { ColdRest, Task }

pub type Deed = feed(Jarful) | mix(water: Temperature) | fold | shape | chill

// The kinds of deed, and how many of each a bake can have.
pub table Verb | most: Int {
  feed         | 1
  mix          | 1
  fold         | 2
  shape        | 1
  chill        | 1
}

pub fn Deed.verb(self) -> Verb {
  match self {
    :feed(_) => :feed
    :mix(_) => :mix
    :fold => :fold
    :shape => :shape
    :chill => :chill
  }
}

// When each task began. A wait may have been cut short, so only their order is sure.
pub type Done {
  feed: Minute? = none,
  mix: Minute? = none,
  first_fold: Minute? = none,
  second_fold: Minute? = none,
  shape: Minute? = none,
  chill: Minute? = none,
  pub readonly jarful: Jarful? = none,
  pub readonly water: Temperature? = none,
}
  claim @has(:feed) == (@jarful is not none) and @has(:mix) == (@water is not none)
  claim @needs(:mix, :feed) and @needs(:first_fold, :mix) and @needs(:second_fold, :first_fold)
  claim @needs(:shape, :mix) and @needs(:chill, :mix)
  claim [Task.first_fold, :second_fold].all(
    fold => @precedes(fold, :shape) and @precedes(fold, :chill)
  )

// If the task is done, the other was done before it.
spec fn Done.needs(self, task: Task, other: Task) -> Bool {
  if @has(task) { @has(other) and @precedes(other, task) }
}

spec fn Done.precedes(self, task: Task, other: Task) -> Bool {
  if @at(task) is some(earlier) and @at(other) is some(later) { earlier < later }
}

pub const nothing = Done {}

pub fn Done.at(self, task: Task) -> Minute? {
  match task {
    :feed => @feed
    :mix => @mix
    :first_fold => @first_fold
    :second_fold => @second_fold
    :shape => @shape
    :chill => @chill
    :bake => none
  }
}

pub fn Done.has(self, task: Task) -> Bool { @at(task) is not none }

pub fn Done.is_past_folding(self) -> Bool { @has(:shape) or @has(:chill) }

pub spec fn Done.ends_with(self, task: Task) -> Bool {
  @has(task) and Task.all.all(other => other == task or @precedes(other, task))
}

pub spec fn Done.records(self, deed: Deed, at: Minute) -> Bool {
  match deed {
    :feed(jarful) => @feed == at and @jarful == jarful
    :mix(water) => @mix == at and @water == water
    :fold => @first_fold == at or @second_fold == at
    :shape => @shape == at
    :chill => @chill == at
  }
}

// Why a deed can't come next.
pub table Misstep | message: Str {
  not_fed         | "there's no `did feed` before it"
  not_mixed       | "there's no `did mix` before it"
  late_fold       | "a fold can't come after `did shape` or `did chill`"
}

// The task that a deed of that kind would be, if it came next.
fn Done.task_for(self, verb: Verb) -> Task {
  match verb {
    :feed => :feed
    :mix => :mix
    :fold => if @has(:first_fold) { :second_fold } else { :first_fold }
    :shape => :shape
    :chill => :chill
  }
}

// Takes the deeds from the first to the last. It's for the caller to refuse one too many of a kind,
// or two at the same time, as did_lines.stet does.
pub fn Done.then(self, deed: Deed, at: Minute) -> Done {
  require not @has(@task_for(deed.verb()))
  require Task.all.all(task => if @at(task) is some(earlier) { earlier < at } else { true })

  // It adds this deed, and no other, and changes nothing that was done before.
  claim if succeeds {
    every other: Deed {
      every time: Minute {
        result.records(other, time) == (@records(other, time) or (other == deed and time == at))
      }
    }
  }

  if deed is not :feed(_) and not @has(:feed) { fail Misstep.not_fed }
  if deed is :fold | :shape | :chill and not @has(:mix) { fail Misstep.not_mixed }
  match deed {
    :feed(jarful) => Done { ..self, feed: at, jarful }
    :mix(water) => Done { ..self, mix: at, water }
    :fold if @is_past_folding() => fail Misstep.late_fold
    :fold if @has(:first_fold) => Done { ..self, second_fold: at }
    :fold => Done { ..self, first_fold: at }
    :shape => Done { ..self, shape: at }
    :chill => Done { ..self, chill: at }
  }
}

// Whether a bake that began this way can still have that cold rest.
pub fn Done.allows(self, cold_rest: ColdRest) -> Bool {
  match (@shape, @chill) {
    (none, none) => true
    (some(_), none) => cold_rest is not :bulk
    (none, some(_)) => cold_rest is :bulk
    (some(shape), some(chill)) => match cold_rest {
      :skip => false
      :shaped => shape < chill
      :bulk => chill < shape
    }
  }
}
