import system { FakeLog, FakeStdout }

test "the menu keeps its order through the updates" {
  var stdout = FakeStdout.new()
  code = with Console = edit stdout, Log = FakeLog.new() { main() }
  expect code == 0
  expect stdout.out.utf8_lossy() == """
    By default: Inbox, Drafts, Sent, Spam
    Rearranged: Sent, Spam, Inbox, Drafts
    An update adds Outbox and removes Spam: Sent, Outbox, Inbox, Drafts
    Inbox and Outbox are swapped in a search: Sent, Inbox, Outbox, Drafts
    Spam comes back: Sent, Inbox, Spam, Outbox, Drafts
    Inbox is locked first: Inbox, Sent, Spam, Outbox, Drafts
    Drafts is dragged up, and Inbox is unlocked: Drafts, Inbox, Sent, Spam, Outbox

    """
}
