// A traveler who's under way, and the postcards that they send. Their plan, their instructions and
// the time of their next step stay private to this module: other code gets only their Progress,
// and for their own player, their next departure.
import server/store
import ./backup { Instructions }
import ./course { CityId, Name, RunId }
import ./delays { Board, Schedule }
import ./race_time { Minute, RaceClock }
import ./setup { Setup }
import ./traveler { News, Status, Traveler }
import ./trips { is_plan }

// Each entry gets one when its race starts. `wakes_at` is the real time of the traveler's next
// step. It has no `name` once its player has left.
pub type Journey { name: Name?, traveler: Traveler, wakes_at: Moment? }
pub Journey is store.Row
pub Journey is Equal

pub data JourneyIndexes { wakes: store.Due, racing_in: store.Index<Text> }

pub JourneyIndexes is store.Indexes<(Text, Text), Journey> {
  fn add_keys(edit self, key: (Text, Text), journey: Journey) {
    @wakes.add(journey.wakes_at)
    if journey.traveler.status is :waiting | :aboard(_) { @racing_in.add(key.0) }
  }
}

// What any member may know of a traveler, all of which has already happened.
pub data Progress {
  name: Name?,
  status: Status,
  city: CityId,
  spent: Size,
  stops_visited: Int,
  skipped: List<CityId>,
}

pub fn Journey.progress(self) -> Progress {
  Progress {
    name: @name,
    status: @traveler.status,
    city: @traveler.position.city,
    spent: @traveler.position.spent,
    stops_visited: @traveler.position.next_stop - @traveler.skipped.size,
    skipped: @traveler.skipped,
  }
}

// All that's kept for the standings if their player leaves once the race is over.
pub fn Journey.anonymous(take self) -> Journey {
  Journey { ..self, name: none, traveler: @traveler.without_plan() }
}

pub spec fn Journey.awaits(self, board: Board, id: RunId) -> Bool { @traveler.awaits(board, id) }

// This is part of the plan, so package.stet lets only src/access call it.
pub fn Journey.next_departure(self, board: Board) -> RunId? { @traveler.next_departure(board) }

// `skipped` is a stop that the traveler has just decided to leave out.
pub type Postcard {
  pub readonly sent_at: Minute,
  pub readonly news: News,
  pub readonly skipped: CityId?,
  pub readonly city: CityId,
  pub readonly spent: Size,
  pub readonly next_departure: RunId?,
}

pub Postcard is store.Row
pub Postcard is Equal

// A postcard shows the board as it was when it was sent, so it reads the same ever after.
pub fn Postcard.board(self, setup: Setup) -> Board {
  claim result.now == @sent_at

  setup.schedule.board_at(@sent_at)
}

fn postcard(traveler: Traveler, board: Board, news: News, skipped: CityId?) -> Postcard {
  Postcard {
    sent_at: board.now,
    news,
    skipped,
    city: traveler.position.city,
    spent: traveler.position.spent,
    next_departure: traveler.next_departure(board),
  }
}

// The traveler is on course, and will be woken when the race's clock reaches their next step.
pub spec fn Journey.is_sound(self, setup: Setup, clock: RaceClock) -> Bool {
  @traveler.is_on_course(setup.course, setup.schedule) and @is_on_time(clock)
}

pub spec fn Journey.is_on_time(self, clock: RaceClock) -> Bool {
  minute = @traveler.due else return @wakes_at is none
  @wakes_at is some(moment) and moment.ms() == clock.real_ms_of(minute)
}

pub fn set_out(
  take name: Name,
  take legs: List<RunId>,
  take instructions: Instructions,
  setup: Setup,
  clock: RaceClock,
  now: Moment,
) -> (Journey, Postcard) {
  claim before Schedule.board_at(_, minute) { clock.real_ms_of(minute) <= now.ms() }
  claim if is_plan(setup.course, setup.schedule, legs) { result.0.is_sound(setup, clock) }
  claim result.1.sent_at == setup.course.opens

  wakes_at = clock.real_time_of(setup.course.opens)
  if now < wakes_at { panic("a race isn't started early") }

  board = setup.schedule.board_at(setup.course.opens)
  traveler = Traveler(setup.course, legs, instructions)
  first = postcard(traveler, board, :set_out, skipped: none)
  (Journey { name, traveler, wakes_at }, first)
}

// Takes the steps that are due, and returns their postcards. Each goes by the minute for which it
// was scheduled. After an outage this is called once for each step that was missed, and the race
// goes just as it would have.
pub fn Journey.wake(edit self, setup: Setup, clock: RaceClock, now: Moment) -> List<Postcard> {
  require @wakes_at is some(moment) and moment <= now

  // No step looks at the board for a minute that the race's clock hasn't reached.
  claim before Schedule.board_at(_, minute) {
    if (old self).is_on_time(clock) { clock.real_ms_of(minute) <= now.ms() }
  }

  claim if (old self).is_on_time(clock) {
    @is_on_time(clock) and every card in result { clock.real_ms_of(card.sent_at) <= now.ms() }
  }

  claim if (old self).is_sound(setup, clock) { @is_sound(setup, clock) }

  // Several steps can fall at one real time, and a job has to leave its row with another.
  woke_at = @wakes_at
  var cards = List<Postcard>()
  while @wakes_at == woke_at and @traveler.due is some(minute) {
    invariant if (old self).is_on_time(clock) {
      @is_on_time(clock) and every card in cards { clock.real_ms_of(card.sent_at) <= now.ms() }
    }

    board = setup.schedule.board_at(minute)
    earlier_skips = @traveler.skipped.size
    if @traveler.step(setup.course, board) is some(news) {
      cards.push(postcard(@traveler, board, news, @traveler.skipped.get(earlier_skips)))
    }

    @wakes_at = @traveler.due.map(next => clock.real_time_of(next))
  }

  cards
}

// Two travelers who have done the same so far look the same, whatever they mean to do next.
pub proof fn progress_hides_plan(one: Journey, other: Journey) {
  require one.name == other.name, one.traveler.status == other.traveler.status
  require one.traveler.position == other.traveler.position
  require one.traveler.skipped == other.traveler.skipped

  claim one.progress() == other.progress()
}
