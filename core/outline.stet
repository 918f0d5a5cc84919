// Tells whether two references name the same thing, however each goes about finding it.
//
// A route is a set of paths, each from an origin through some pieces. Its outline gives each of
// those choices a number, multiplies them along a path, and adds up the paths. So it's the same
// whatever order the splits ran in, and whichever forks the paths share. Like a digest, it may be
// equal for different routes by chance. It's never saved.

import ./ancestry { Kind }
import ./digest { Digest }
import ./route { Branch, Fork, Route, has_origin }
import ./sources { Pedigree }

const prime = (1 << 61) - 1

type Outline = Int where 0 <= it < prime

// The kinds of some origins.
type Kinds = Set<Kind>

// Hints and the numbers of look-alikes don't count, and nor do the sources of an origin that the
// older reference took for a created one.
pub fn have_same_outline(older: Pedigree, newer: Pedigree) -> Bool {
  proved require older.is_sound() and newer.is_sound()
  claim if result { newer.route.has_only_origins_of(older.route) }

  // This much isn't left to chance.
  if not kinds_of(older.route.origins).has_all(kinds_of(newer.route.origins)) { return false }

  var generated = generated_kinds(older.route)
  for source in older.sources { generated.add_all(generated_kinds(source.route)) }

  of_pedigree(older, generated) == of_pedigree(newer, generated)
}

fn generated_kinds(route: Route) -> Kinds {
  kinds_of(route.origins.filter(origin => origin.generated is not none))
}

fn kinds_of(origins: [Fork]) -> Kinds {
  claim every origin in origins {
    every branch in origin.branches { result.has(origin.kind_of(branch)) }
  }

  claim every kind in result { has_origin(origins, kind.step, kind.role) }

  var kinds: Kinds = Set()
  for origin in origins {
    for branch in origin.branches { kinds.add(origin.kind_of(branch)) }
  }

  kinds
}

fn of_pedigree(pedigree: Pedigree, generated: Kinds) -> Outline {
  proved require pedigree.is_sound()

  var outlines = List<Outline>()
  for source in pedigree.sources { outlines.push(of_route(source.route, outlines, generated)) }

  of_route(pedigree.route, outlines, generated)
}

fn of_route(route: Route, sources: [Outline], generated: Kinds) -> Outline {
  proved require route.needs_sources_below(sources.size)

  var forks = List<Outline>()
  for fork in route.forks { forks.push(of_split(fork, forks)) }

  sum(route.origins.map(origin => of_origin(origin, forks, sources, generated)))
}

fn of_split(fork: Fork, forks: [Outline]) -> Outline {
  proved require fork.is_below(forks.size)

  sum(fork.branches.map(branch => {
    product(number_for([fork.step, branch.role]), onward(branch, branch.taken, forks))
  }))
}

fn of_origin(origin: Fork, forks: [Outline], sources: [Outline], generated: Kinds) -> Outline {
  proved require origin.is_below(forks.size) and origin.needs_sources_below(sources.size)

  sum(origin.branches.map(branch => {
    var words: List<Text> = [origin.step, branch.role], taken = branch.taken
    if origin.generated is some(family) {
      if generated.has(origin.kind_of(branch)) {
        words.append(family.sources.map(at => "{sources[at]}").sorted())
      }

      // The match for each twin has an origin of its own, which counts the others too.
      if family.is_one_per_twin { taken = 1 }
    }

    product(number_for(words), onward(branch, taken, forks))
  }))
}

// The paths of the siblings that were taken. One went each way. A branch doesn't say which way any
// others went, so they count as going every way at once.
fn onward(branch: Branch, taken: Size, forks: [Outline]) -> Outline {
  proved require every next in branch.next { (next else -1) < forks.size }

  ways: List<Outline> = branch.next.map(next => if next is some(at) { forks[at] } else { 1 })
  var others: Outline = (taken - ways.size).floor_mod(prime)
  for way in ways { others = product(others, way) }

  sum(ways + [others])
}

fn number_for(words: [Text]) -> Outline { number_in(digest.of(words, [])) }

fn number_in(summary: Digest) -> Outline {
  claim never panics

  bits = summary.le64(0) else panic("a digest has more than 8 bytes")
  Int(bits % u64(prime))
}

fn sum(terms: [Outline]) -> Outline {
  var total: Outline = 0
  for term in terms { total = (total + term) % prime }

  total
}

fn product(a: Outline, b: Outline) -> Outline { Int(i128(a) * i128(b) % i128(prime)) }
