// What's on each site, and what became of each batch.
import format
import json { Json }
import sql { Row }
import time { Date }
import server/db { Page, Tx }
import server/http
import server/owned
import server/verbs { Verbs }
import ./access { AnyRole, At, Office, Site }
import ./batch { Batch, Lot }
import ./billing
import ./calendar
import ./history { Summary }
import ./money { Prices }
import ./parts
import ./stock { Loss, Tally }

pub fn add_routes(edit router: http.Router<Text>) {
  router.query("GET /sites/:site/stock", show_stock)
  router.query("GET /sites/:site/batches", list_batches)
  router.query("GET /stock", list_stock)
}

data PartView is Json {
  part_id: Int,
  name: Text,
  tally: format.Flat<Tally>,
  under_notice: Int,  // These are some of the pieces that are out.
  awaiting_count: Int,
  surplus: Int,
  due_as_lost: Loss,
}

data StockView is Json { site_id: Int, parts: List<PartView> }

fn show_stock(at: At<AnyRole>, edit tx: Tx) -> StockView { stock_view(edit tx, at.site) }

data SiteId is Row { id: Int }

// Every site, with just the parts that are still to be settled.
fn list_stock(office: Office, edit tx: Tx, paging: owned.Wanted<20>) -> Page<StockView> {
  sites = tx.page<SiteId>(access.all_sites(office), "id", paging.page())
  var items = List<StockView>()
  for site in sites.items {
    var view = stock_view(edit tx, access.any_site(office, site.id))
    view.parts.retain(
      part => part.tally.value.out > 0 or part.awaiting_count > 0 or part.surplus > 0
    )
    items.push(view)
  }

  Page { items, next: sites.next }
}

fn stock_view(edit tx: Tx, site: Site) -> StockView {
  today = calendar.day_of(calendar.today())
  summaries = history.load(edit tx, site).summaries(today)
  names = parts.names(edit tx, summaries.map(part => part.part_id))
  views = summaries.map(part => {
    part_view(part, names.get(part.part_id) else panic("a part is never deleted"))
  })

  StockView { site_id: site.id, parts: views }
}

fn part_view(part: Summary, name: Str) -> PartView {
  PartView {
    part_id: part.part_id,
    name,
    tally: format.Flat(part.tally),
    under_notice: part.under_notice,
    awaiting_count: part.awaiting_count,
    surplus: part.surplus,
    due_as_lost: part.due_as_lost,
  }
}

type Status = out | returned | lost
data LotView { pieces: Int, status: Status, notice_on: Date?, rent_stopped_on: Date? }

data BatchView {
  id: Int,
  part_id: Int,
  delivered_on: Date,
  pieces: Int,
  prices: Prices,
  lots: List<LotView>,
}

data BatchList is Json { batches: List<BatchView> }

fn list_batches(at: At<AnyRole>, edit tx: Tx) -> BatchList {
  stocks = history.load(edit tx, at.site).as_counted()
  BatchList {
    batches: stocks.flat_map(
      part => part.stock.batches.map(each => batch_view(part.part_id, each))
    ),
  }
}

fn batch_view(part_id: Int, batch: Batch) -> BatchView {
  BatchView {
    id: batch.delivery.batch_id,
    part_id,
    delivered_on: calendar.date_of(batch.delivery.day),
    pieces: batch.delivery.pieces,
    prices: batch.delivery.prices,
    lots: batch.lots.map(lot_view),
  }
}

fn lot_view(lot: Lot) -> LotView {
  LotView {
    pieces: lot.pieces,
    status: match lot.fate {
      :out => :out
      :returned(_) => :returned
      :lost(_) => :lost
    },
    notice_on: lot.notice_on.map(calendar.date_of),
    rent_stopped_on: billing.rent_stopped_on(lot).map(calendar.date_of),
  }
}
