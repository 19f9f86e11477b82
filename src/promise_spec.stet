// What it means to keep an earlier plan's promises. This is only for claims, and knows nothing of
// how plans are made.
import ./calendar { Weekend }
import ./drive { Drive, FolderId }
import ./reason_spec { is_open_to, is_unknown, may_have_hidden_names, would_overfill }
import ./rules { Place, Terms, is_left_out, only_adds }
import ./ties { Group }

// Rule 10, apart from how many leave. `kept` is a part of the plan that's all promises, so only
// they can be why another has no room.
pub spec fn keeps_promises(drive: Drive, terms: Terms, groups: [Group], places: [Place]) -> Bool {
  any kept: List<Place> {
    only_adds(kept, places)
      and moves_only_as_promised(terms, groups, kept)
      and keeps_promises_that_fit(drive, terms, groups, kept)
  }
}

pub spec fn is_latest_promise(terms: Terms, tied: [FolderId], weekend: Weekend) -> Bool {
  (any id in tied { terms.promises.get(id) == weekend }) and every id in tied {
    if terms.promises.get(id) is some(promised) { promised <= weekend }
  }
}

pub spec fn moves_only_as_promised(terms: Terms, groups: [Group], kept: [Place]) -> Bool {
  every group in groups {
    every id in group.folders {
      if kept.get(id) is some(:moves(weekend)) { is_latest_promise(terms, group.folders, weekend) }
    }
  }
}

// A group that's owed a weekend has it, unless the other kept promises leave no room there.
pub spec fn keeps_promises_that_fit(
  drive: Drive,
  terms: Terms,
  groups: [Group],
  kept: [Place],
) -> Bool {
  every group in groups {
    every weekend: Weekend {
      if is_owed(drive, terms, group.folders, weekend) {
        (every id in group.folders { kept.get(id) == :moves(weekend) })
          or would_overfill(drive, terms, group.folders, kept, weekend)
      }
    }
  }
}

// The folders were promised this weekend, and only a want of room could keep them from it.
pub spec fn is_owed(drive: Drive, terms: Terms, tied: [FolderId], weekend: Weekend) -> Bool {
  is_latest_promise(terms, tied, weekend)
    and is_open_to(drive, terms, tied, weekend)
    and every id in tied {
      not (terms.moved.has(id) or is_left_out(drive, terms, id))
        and not (is_unknown(drive, id) or may_have_hidden_names(drive, id))
    }
}
