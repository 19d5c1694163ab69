// Finds where each surveyed page went, by its identity on disk, its contents and then its lines.
import ./fates { Findings }
import ./pages { Pages }
import ./right_fates { are_edited, is_right }
import ./settling { settle_by_lines }
import ./tracing { trace_pages }

pub fn find_pages(before: Pages, after: Pages) -> Findings {
  claim every address, _ in result.fates { before.has(address) }
  claim every address, was in before {
    result.fates.get(address) is some(fate)
      and is_right(fate, address, was, before, after, result.candidates)
  }

  claim are_edited(result, before, after)

  // Tracing is finished first, so that no page's lines can change the fate of one that's traced.
  settle_by_lines(trace_pages(before, after), before, after)
}
