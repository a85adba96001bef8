// Divides customers into those whom a minimum doesn't affect, those who can update, and those who
// would be stranded. The spec functions say what's meant, as the brief words it. The code takes a
// quicker way, and is proved to agree with them.
import json { Json }
import ../share/versions { AppVersion, SystemVersion }
import ./state { Line, Release }

pub type Group = unaffected | can_update | stranded

pub data Split { unaffected: Int = 0, can_update: Int = 0, stranded: Int = 0 }

pub Split is Json

// ## What's meant

pub spec fn is_supported(system: SystemVersion, releases: [Release], minimum: AppVersion) -> Bool {
  any release in releases {
    release.version >= minimum and release.oldest_system <= system
  }
}

pub spec fn true_group(line: Line, releases: [Release], minimum: AppVersion) -> Group {
  if line.release >= minimum { return :unaffected }
  if is_supported(line.system, releases, minimum) { :can_update } else { :stranded }
}

pub spec fn size_of(group: Group, lines: [Line], releases: [Release], minimum: AppVersion) -> Int {
  lines.sum(line => if true_group(line, releases, minimum) == group { line.customers } else { 0 })
}

// ## Working it out

// A minimum, and the oldest system that any release from there up supports. That isn't always the
// minimum's own, since a later release may bring back support for older phones.
pub data Cutoff { minimum: AppVersion, oldest_served: SystemVersion? }

pub fn cutoff(releases: [Release], minimum: AppVersion) -> Cutoff {
  claim every line: Line { result.group_of(line) == true_group(line, releases, minimum) }

  allowed = releases.filter(release => release.version >= minimum)
  Cutoff { minimum, oldest_served: allowed.map(release => release.oldest_system).min() }
}

pub fn Cutoff.group_of(self, line: Line) -> Group {
  if line.release >= @minimum { return :unaffected }
  if @oldest_served is some(oldest) and oldest <= line.system { :can_update } else { :stranded }
}

pub fn split(lines: [Line], releases: [Release], minimum: AppVersion) -> Split {
  claim result.unaffected == size_of(:unaffected, lines, releases, minimum)
  claim result.can_update == size_of(:can_update, lines, releases, minimum)
  claim result.stranded == size_of(:stranded, lines, releases, minimum)

  // Nobody is left out, and nobody is counted twice.
  claim result.unaffected + result.can_update + result.stranded
    == lines.sum(line => Int(line.customers))

  divider = cutoff(releases, minimum)
  var sizes = Split {}
  for line in lines {
    match divider.group_of(line) {
      :unaffected => sizes.unaffected += line.customers
      :can_update => sizes.can_update += line.customers
      :stranded => sizes.stranded += line.customers
    }
  }

  sizes
}

// Returns none if every release would strand too many.
pub fn highest_within(limit: Int, lines: [Line], releases: [Release]) -> AppVersion? {
  claim if result is some(highest) {
    releases.any(release => release.version == highest)
      and size_of(:stranded, lines, releases, highest) <= limit
  }

  claim every release in releases {
    if size_of(:stranded, lines, releases, release.version) <= limit {
      result is some(highest) and release.version <= highest
    }
  }

  versions = releases.map(release => release.version)
  versions.filter(minimum => split(lines, releases, minimum).stranded <= limit).max()
}

// ## The harm that must never happen

// Nobody is told that they can update when there's nothing for their phone to update to, and nobody
// is written off while there is.
pub proof fn nobody_is_misled(line: Line, releases: [Release], minimum: AppVersion) {
  spec group = cutoff(releases, minimum).group_of(line)
  spec choices = releases.filter(it => not (it.version < minimum or line.system < it.oldest_system))
  claim if group is :can_update { not choices.is_empty() }
  claim if group is :stranded { choices.is_empty() and line.release < minimum }
}

// This is why a minimum may be lowered whatever the limit is.
pub proof fn lowering_strands_nobody_new(
  line: Line,
  releases: [Release],
  lower: AppVersion,
  higher: AppVersion,
) {
  claim if lower <= higher and cutoff(releases, lower).group_of(line) is :stranded {
    cutoff(releases, higher).group_of(line) is :stranded
  }
}
