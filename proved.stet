// Laws about several calls in a row. What one call promises is in its own claims. This module is
// only here for its proofs, and users can't import it.
//
// A law promises its `claim`, for all arguments that meet its `require`. The lines below those are
// its proof. `stet doc proved.stet --list-claims` prints the promises alone.
import ./saved_order {
  Placement, Zone, ZonedArrangement, after_renames, all_pairs, arrange, arrange_in_zones,
  distinct_once, filter_both, filter_pairs, filters_commute, is_in_sequence, is_update,
  reorder_in_zones, reorder_view, same_distinct_keys, same_places, same_sorted, same_where_kept,
  without_repeats,
}

// The laws.
part laws/orders, laws/zones, laws/renames

// The terms that they're written in, and the types that the package is proved for.
part laws/definitions, laws/samples

// The lemmas that their proofs use.
part laws/proofs/orders, laws/proofs/zones, laws/proofs/renames
