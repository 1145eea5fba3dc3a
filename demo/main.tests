import system { FakeLog, FakeStdout }

test "the demo prints a mail preview and a contract review" {
  var stdout = FakeStdout.new()
  code = with Console = edit stdout, Log = FakeLog.new() { main() }
  expect code == 0
  expect stdout.out.utf8_lossy().lines() == [
    "Results for \"invoice overdue cafe\":",
    "  at the [café]. The March [invoice] went…is now [overdue]. Could",
    "  Thanks for the reminder. I'll ask our accountant to pay both of",
    "Mail that matches \"invoice overdue cafe\":",
    "  …for lunch at the [café]. The March [invoice] went out last week, and…",
    "  …two older [invoices] are still unpaid, and one is now [overdue]. Could you…",
    "Where risky phrases meet:",
    "  one_sided, indemnity, renewal: …[renews automatically], at fees set in the Supplier's "
      + "[sole discretion], and the Customer shall [indemnify]…",
    "  one_sided, indemnity: …[sole discretion]. 5. The Customer shall [indemnify]…",
  ]
}
