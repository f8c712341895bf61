// All that the coordinator provides. Specialties, sites and students are known by their positions.
import ./lab { Session }
import ./past { Overfull }
import ./plan { Block }
import ./term { Term, max_weeks }
import ./timetable { Timetable }

pub type Hours = Decimal(2)

pub const hours_in_a_week: Hours = 168
pub const hours_in_two_years: Hours = 17_544
pub const minutes_in_a_day = 1440

pub type WeeklyHours = Hours where 0 < it <= hours_in_a_week
pub type CourseHours = Hours where 0 <= it <= hours_in_two_years
pub type Minutes = Int where 0 <= it <= minutes_in_a_day

// Those in earned.csv, those of the term's past weeks, and those of past lab sessions.
pub type EarnedHours = Hours where 0 <= it <= hours_in_two_years * 3

pub type BlockWeeks = Int where 1 <= it <= max_weeks

pub data Specialty {
  name: Text,
  required: CourseHours,
  block_weeks: BlockWeeks,
  prerequisites: List<Size>,  // This includes the prerequisites of prerequisites.
}

pub data Site {
  name: Text,
  specialty: Size,
  weekly_hours: WeeklyHours,
  places: List<Size>,  // How many students its supervisors can take, by week.
}

pub data Student {
  name: Text,
  travel_limit: Minutes,
  commutes: List<Minutes?>,     // By site, and none if there's no way to get there.
  earned: List<EarnedHours>,    // By specialty.
  is_free: List<Bool>,          // By week, and false during a break or an absence.
  booked: List<Block> = [],     // The coming blocks of booked.csv.
  published: List<Block> = [],  // The coming weeks of the plan that the student was given.
  worked: Timetable = [],       // By past week.
  lab: List<Session> = [],      // The coming sessions that count, in order of date.

  // The blocks that no plan may move: the booked ones, and any published weeks that a repair kept.
  held: List<Block> = [],
}

pub data College {
  term: Term,
  long_commute: Minutes,  // A commute is long if it takes more than this.
  specialties: List<Specialty>,
  sites: List<Site>,
  students: List<Student>,
  overfull_weeks: List<Overfull> = [],  // Past ones, whose hours count all the same.
}

pub fn Student.can_reach(self, site: Size) -> Bool {
  require site < @commutes.size

  @commutes[site] is some(minutes) and minutes <= @travel_limit
}

pub fn Student.commute(self, site: Size) -> Minutes {
  require site < @commutes.size and @commutes[site] is not none

  @commutes[site] else panic("only asked of a site that the student can reach")
}

// How many past weeks in a row the student has been at this site, up to the first coming week.
pub fn Student.weeks_so_far(self, site: Size) -> Size {
  claim (result > 0) == (@worked.size > 0 and @worked[@worked.size - 1] == site)

  @worked.size - (@worked.find_last_where(other => other != site).map(week => week + 1) else 0)
}

// Whether the student is at this site in the week before this one, with these coming weeks.
pub fn Student.was_at(self, site: Size, week: Size, coming: [Size?]) -> Bool {
  if week == 0 { @weeks_so_far(site) > 0 } else { coming[week - 1] == site }
}

pub spec fn College.has_specialties(self, specialties: [Size]) -> Bool {
  every at in specialties { at < @specialties.size }
}

pub fn College.is_prerequisite(self, specialty: Size) -> Bool {
  @specialties.any(other => other.prerequisites.has(specialty))
}

pub fn College.sites_in_reach(self, student: Size, specialty: Size) -> List<Size> {
  require student < @students.size and @students[student].commutes.size == @sites.size
  claim every at in result {
    at < @sites.size
      and @sites[at].specialty == specialty
      and student < @students.size
      and @students[student].can_reach(at)
  }

  var found = List<Size>()
  for at, site in @sites {
    if site.specialty == specialty and @students[student].can_reach(at) { found.push(at) }
  }

  found
}

pub fn College.is_long_commute(self, student: Size, site: Size) -> Bool {
  require student < @students.size and @students[student].commutes.size == @sites.size
  require site < @sites.size and @students[student].can_reach(site)

  @students[student].commute(site) > @long_commute
}

pub fn College.has_nearer_site(self, student: Size, site: Size) -> Bool {
  require student < @students.size and @students[student].commutes.size == @sites.size
  require site < @sites.size and @students[student].can_reach(site)

  person = @students[student]
  others = @sites_in_reach(student, @sites[site].specialty)
  others.any(other => person.commute(other) < person.commute(site))
}
