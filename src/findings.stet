// What a search ends with, and the answer is made from.
import ./catalog { Catalog }
import ./directory { Directory }
import ./feed { Report }
import ./later
import ./passes { may_start_over }
import ./travel { Meters }
import ./trip { Choice, Query }

pub data Findings {
  choices: List<Choice> = [],
  later_choices: List<Choice> = [],
  searched: Meters = 0,             // the radius of the widest circle that was read and counted
  service_is_listed: Bool = false,  // whether any pharmacy in it offers the service at all
  listed: Catalog = Catalog(),      // what the directory said in that circle and the narrower ones
  reported: Report = Report {},     // all that the feed said, even of a wider circle
  directory_problem: Text? = none,  // why a circle that was needed couldn't be read
}

pub spec fn Findings.has_right_later_choices(self, query: Query) -> Bool {
  opaque
  later.are_right(@later_choices, @choices, @listed, @reported, query, @searched)
}

// The directory's failure is only left out if the search had enough choices without that circle.
pub spec fn Findings.tells_of_directory_failure(self, query: Query) -> Bool {
  (@directory_problem is not none) == (Directory.circle failed _)
    or (@directory_problem is none and may_start_over(query) and @choices.size == query.count)
}
