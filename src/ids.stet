// Each table's ids have their own type, so that a gift's can't be used as a donor's.
import server/row_ids { Id }
import server/tables

pub type ElectionId = Id<Elections>
pub type Elections {}
Elections is tables.Shared { name = "election" }

pub Elections is row_ids.Table {
  Key = Int
  fn column() -> row_ids.Column { Elections.whole().ids_in("id") }
}

pub type DonorId = Id<Donors>
pub type Donors {}
Donors is tables.Shared { name = "donor" }

pub Donors is row_ids.Table {
  Key = Int
  fn column() -> row_ids.Column { Donors.whole().ids_in("id") }
}

pub type GiftId = Id<Gifts>
pub type Gifts {}
Gifts is tables.Shared { name = "gift" }

pub Gifts is row_ids.Table {
  Key = Int
  fn column() -> row_ids.Column { Gifts.whole().ids_in("id") }
}

pub type RefundId = Id<Refunds>
pub type Refunds {}
Refunds is tables.Shared { name = "refund" }

pub Refunds is row_ids.Table {
  Key = Int
  fn column() -> row_ids.Column { Refunds.whole().ids_in("id") }
}

pub type ProposalId = Id<Proposals>
pub type Proposals {}
Proposals is tables.Shared { name = "proposal" }

pub Proposals is row_ids.Table {
  Key = Int
  fn column() -> row_ids.Column { Proposals.whole().ids_in("id") }
}

pub type PledgeId = Id<Pledges>
pub type Pledges {}
Pledges is tables.Shared { name = "pledge" }

pub Pledges is row_ids.Table {
  Key = Int
  fn column() -> row_ids.Column { Pledges.whole().ids_in("id") }
}

pub type ReportId = Id<Reports>
pub type Reports {}
Reports is tables.Shared { name = "report" }

pub Reports is row_ids.Table {
  Key = Int
  fn column() -> row_ids.Column { Reports.whole().ids_in("id") }
}

pub type DistinctionId = Id<Distinctions>
pub type Distinctions {}
Distinctions is tables.Shared { name = "distinction" }

pub Distinctions is row_ids.Table {
  Key = Int
  fn column() -> row_ids.Column { Distinctions.whole().ids_in("id") }
}
