// Positions files that the tests of several subjects use. Their lines are for `helpers.stamped`.

// billing is catching up in two streams, and audit is about to lose messages in one.
pub const billing_and_audit = """
  0 orders 0 10000 1000 billing 9000
  0 orders 1 5000 1 billing 4000
  0 orders 0 10000 1000 audit 3399
  60 orders 0 10600 1600 billing 9900
  60 orders 1 5600 1 billing 5199
  60 orders 0 10600 1600 audit 3699
  """

// Their two rows in the table.
pub const audit_row = "▸ audit ~11m 30s 6,901 losing ground in 7m 00s"
pub const billing_row = "▸ billing ~1m 09s 1,101 in 2m 20s"

// The reader has stopped in two streams, and the second is idle.
pub const stopped = """
  09:00:00 q 0 3600 0 r 0
  09:00:00 q 1 10 0 r 5
  09:01:00 q 0 3601 0 r 0
  09:01:00 q 1 10 0 r 5
  """

// It reads 80 a second against 100 written, and then a line gives its last read as -1.
pub const stray_report = """
  09:00:00 orders 0 10000 0 billing 5000
  09:00:10 orders 0 11000 0 billing 5800
  09:00:20 orders 0 12000 0 billing -1
  """

// The reader has stopped, in a stream that has yet to discard anything.
pub const stalled_early = """
  09:00:00 orders 0 1000  0 billing 999
  09:01:00 orders 0 7000  0 billing 6999
  09:10:00 orders 0 61000 0 billing 6999
  """

// The reader reads 50 a second against 100 written.
pub const half_speed = """
  09:00:00 orders 0 0     0 billing 0
  09:09:00 orders 0 54000 0 billing 26999
  09:10:00 orders 0 60000 0 billing 29999
  """

// It reads 20 a second, and nothing more is written.
pub const writing_stopped = """
  09:00:00 orders 0 0     0 billing 0
  09:09:00 orders 0 54000 0 billing 28799
  09:10:00 orders 0 54000 0 billing 29999
  """

// It reads 100 a second against 200 written.
pub const writing_doubled = """
  09:00:00 orders 0 0     0 billing 0
  09:09:00 orders 0 54000 0 billing 23999
  09:10:00 orders 0 66000 0 billing 29999
  """

// The reader has stopped, and 10 a second are discarded.
pub const discarding = """
  09:00:00 orders 0 5000 0   billing 2999
  09:01:00 orders 0 5600 600 billing 2999
  """

// Both readers have stopped. Dates are guesses in orders, and only bounds in mail.
pub const two_queues = """
  09:00:00 orders 0 10000 0 billing 3999
  09:00:00 mail   0 500   0 billing 100
  09:00:00 mail   0 500   0 mailer  100
  09:01:00 orders 0 10600 0 billing 3999
  09:01:00 mail   0 500   0 billing 100
  09:01:00 mail   0 500   0 mailer  100
  """

pub const long_queue = "production.payments.transactions.settled.v2"
