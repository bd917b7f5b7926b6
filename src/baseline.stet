// What scripts name and what the weights give may only add to a load (rule 9 in NOTES.md).
//
// That doesn't hold by itself. A style's pictures are counted by element or by selector, whichever
// comes to less, and a name or a weight can change which that is. So a load is compared with its
// baselines, which are what the same screen loads without the names, and without the weights.
// trace.stet uses them in two ways:
//
// - A part of the load that would fall below a baseline is counted by selector, in
//   `Accounts.recounted`. That goes by full weights.
// - With free hosts, the bytes that count are raised to a baseline's, in `counted_bytes_on`.
import ./banner { Banner }
import ./offer { all_targets }
import ./variable_folders

// Returns the banner without its scripts' names, and without its weights, as far as it has either.
// These are only for working out loads, since their mentions aren't brought up to date.
pub fn banners_for(banner: Banner) -> List<Banner> {
  var baselines = List<Banner>()
  if has_names(banner) { baselines.push(without_names(banner)) }
  if not banner.weights.is_empty() { baselines.push(without_weights(banner)) }
  baselines
}

fn has_names(banner: Banner) -> Bool {
  banner.pages.size > banner.direct_pages.size
    or banner.pages.any((_, pages) => pages.any(page => page.has_names()))
}

fn without_names(banner: Banner) -> Banner {
  var baseline = banner
  variable_folders.resolve_without_names(edit baseline)
  baseline.pages.retain((path, _) => banner.direct_pages.has(path))
  for _, edit pages in baseline.pages {
    for edit page in pages {
      page.references.retain(each => not each.is_named)
      page.named_styles.clear()
    }
  }

  baseline
}

fn without_weights(banner: Banner) -> Banner {
  var baseline = Banner { ..banner, weights: Map() }

  // A script's string only names an address if the weights list it.
  for _, edit pages in baseline.pages {
    for edit page in pages {
      page.references.retain(each => {
        not (each.is_named and all_targets(each.offers).any(target => target is :outside(_)))
      })
    }
  }

  baseline
}
