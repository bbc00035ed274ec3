// Follows one person's menu through two updates of their app.
import saved_order { Zone, arrange, arrange_in_zones, reorder_in_zones, reorder_view }

data Entry { id: Text, label: Text }

// Prints the menu as this person sees it, and returns the order to save for next time.
fn show(heading: Str, menu: [Entry], saved: [Text]) -> List<Text> {
  arrangement = arrange(menu, entry => entry.id, saved)
  Console.print("{heading}: {arrangement.items.map(entry => entry.label).join(", ")}")
  arrangement.order
}

fn inbox_first(entry: Entry) -> Zone {
  if entry.id == "inbox" { :locked_start } else { :free }
}

fn main() {
  inbox = Entry { id: "inbox", label: "Inbox" }
  drafts = Entry { id: "drafts", label: "Drafts" }
  sent = Entry { id: "sent", label: "Sent" }
  spam = Entry { id: "spam", label: "Spam" }
  outbox = Entry { id: "outbox", label: "Outbox" }

  var saved = show("By default", [inbox, drafts, sent, spam], [])

  saved = reorder_view(saved, ["sent", "spam", "inbox", "drafts"])
  saved = show("Rearranged", [inbox, drafts, sent, spam], saved)

  updated = [inbox, drafts, sent, outbox]
  saved = show("An update adds Outbox and removes Spam", updated, saved)

  // A search for "box" shows just two entries, and they're dragged past each other.
  saved = reorder_view(saved, ["inbox", "outbox"])
  saved = show("Inbox and Outbox are swapped in a search", updated, saved)

  everything = [inbox, drafts, sent, outbox, spam]
  saved = show("Spam comes back", everything, saved)

  // A small screen locks Inbox at the top. A drag there leaves Inbox's saved place alone.
  small = arrange_in_zones(everything, entry => entry.id, inbox_first, saved)
  Console.print("Inbox is locked first: {small.items().map(entry => entry.label).join(", ")}")
  saved = reorder_in_zones(small, ["inbox", "drafts", "sent", "spam", "outbox"])
  _ = show("Drafts is dragged up, and Inbox is unlocked", everything, saved)
}
