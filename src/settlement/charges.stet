// Everyone's charges, for the other files in this folder to search.
import sql
import ../access { Lines }
import ../refunds { Refundable }

internal fn all() -> sql.Rows<Lines> { access.every_line().where("amount >= 0") }

internal fn refundable() -> sql.Rows<Refundable> {
  """
    select line.*, line.amount + (
      select coalesce(sum(refund.amount), 0) from {access.every_line()} refund
      where refund.charge_id = line.id) as amount_left
    from {all()}
    """
}
