// What each step of the survey preserves. A reader of `survey`'s own claim needs none of this.
part of survey

spec fn is_same_source(earlier: Source?, later: Source?) -> Bool {
  match (earlier, later) {
    (some(a), some(b)) => a.bytes == b.bytes
      and a.language == b.language
      and a.links == b.links
      and a.origins == b.origins
    (none, none) => true
    else => false
  }
}

spec fn loses_nothing(earlier: Project, later: Project) -> Bool {
  later.scores == earlier.scores
    and identical(later.holders, earlier.holders)
    and every id: FileId {
      (if earlier.files.has(id) { later.files.has(id) })
        and if has_problem(earlier, id) { has_problem(later, id) }
    }
}

spec fn only_adds(earlier: Project, later: Project) -> Bool {
  loses_nothing(earlier, later)
    and every id: FileId { is_same_source(source_of(earlier, id), source_of(later, id)) }
}

spec fn keeps_others(earlier: Project, later: Project, changed: FileId) -> Bool {
  loses_nothing(earlier, later) and every id: FileId {
    id == changed or is_same_source(source_of(earlier, id), source_of(later, id))
  }
}

spec fn disagree(a: Target, b: Target) -> Bool { a != b and a != :unresolved and b != :unresolved }

spec fn are_merged(merged: [Link], earlier: [Link], later: [Link]) -> Bool {
  merged.size == earlier.size and every index in 0..min(merged.size, later.size) {
    merged[index].reference == earlier[index].reference
      and merged[index].target
        == if earlier[index].target == later[index].target {
          later[index].target
        } else {
          Target.unresolved
        }
  }
}

spec fn forgets_nothing(earlier: Project, later: Project) -> Bool {
  every visit: Visit {
    if is_read(earlier, visit) { is_read(later, visit) }
  }
}

spec fn are_waiting(
  drive: Drive,
  scope: Scope,
  links: [Link],
  from: Origin,
  waiting: [Visit],
  holders: Holders,
) -> Bool {
  every link in links {
    if next_visit(drive, scope, link.reference, from) is some(next) {
      waiting.has(next) or holders.has(next.source)
    }
  }
}

spec fn Walk.keeps(self, earlier: Walk) -> Bool {
  every visit in earlier.waiting.items() { @waiting.items().has(visit) }
}

spec fn is_on_track(drive: Drive, scope: Scope, project: Project, waiting: [Visit]) -> Bool {
  is_sound(drive, scope, project) and is_complete(drive, scope, project, waiting)
}

proof fn additions_keep_track(scope: Scope, earlier: Project, later: Project) {
  require only_adds(earlier, Project { ..later, scores: earlier.scores })
  claim forgets_nothing(earlier, later)
  claim every drive: Drive {
    if is_on_track(drive, scope, earlier, []) { is_on_track(drive, scope, later, []) }
  }
}

proof fn read_needs_no_visit(scope: Scope, project: Project, visit: Visit, waiting: [Visit]) {
  claim every drive: Drive {
    if is_read(project, visit) and is_on_track(drive, scope, project, [visit] + waiting) {
      is_on_track(drive, scope, project, waiting)
    }
  }
}

proof fn visit_completes(
  scope: Scope,
  earlier: Project,
  later: Project,
  visit: Visit,
  links: [Link],
  waited: [Visit],
  waiting: [Visit],
) {
  require keeps_others(earlier, later, visit.source), is_read(later, visit)
  require every other in waited { waiting.has(other) }
  require source_of(later, visit.source) is some(source)
    and references.find(source.bytes, source.language) returns found
    and are_links_of(links, found.files)
    and if source_of(earlier, visit.source) is some(before) {
      source.bytes == before.bytes
        and source.language == before.language
        and source.origins == before.origins + [visit.origin]
    } else {
      source.origins == [visit.origin]
    }

  claim forgets_nothing(earlier, later)
  claim every drive: Drive {
    if is_on_track(drive, scope, earlier, [visit] + waited)
        and is_sound(drive, scope, later)
        and are_waiting(drive, scope, links, visit.origin, waiting, later.holders) {
      is_complete(drive, scope, later, waiting)
    }
  }
}
