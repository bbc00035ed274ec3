// The types and functions that the package is proved for. Generic code is only proved for those
// that it's given.

part of proved

// The laws are about these items.
pub data Entry { id: Text, label: Text, zone: Zone }

fn entry_id(entry: Entry) -> Text { entry.id }

fn entry_zone(entry: Entry) -> Zone { entry.zone }

// The rest have the calls' own claims proved for a compound key, and for a key function that
// ignores case.

pub data Field { source: Text, column: Int, zone: Zone }

pub fn with_compound_keys(
  fields: [Field],
  saved: [(Text, Int)],
  view: [(Text, Int)],
  newcomers: Placement,
  renames: [((Text, Int), (Text, Int))],
) {
  _ = arrange(fields, field => (field.source, field.column), saved, newcomers, renames)
  _ = reorder_view(saved, view)
  zoned = arrange_in_zones(
    fields,
    field => (field.source, field.column),
    field => field.zone,
    saved,
    newcomers,
    renames,
  )
  _ = reorder_in_zones(zoned, view)
}

pub fn ignoring_case(items: [Entry], saved: [Text], newcomers: Placement, renames: [(Text, Text)]) {
  _ = arrange(items, entry => entry.id.lower_ascii(), saved, newcomers, renames)
}
