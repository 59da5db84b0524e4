// Bills and statements. They're worked out afresh from the lots' charges and never stored, so a
// sale that's reopened leaves nothing behind on either.
import ./auction { Auction, Buyer, LotNumber, Seller, Terms }
import ./book { Paddle }
import ./lot { Charge, Lot, SellerId, is_moved }
import ./money { Rate, Usd, share }

part accounts/specs

// One item that's been sold. It's on one bill and on one statement.
pub data Line { number: LotNumber, seller: SellerId, description: Text, charge: Charge }

pub fn Line.price(self) -> Usd { @charge.win.price }

pub fn Line.paddle(self) -> Paddle { @charge.win.paddle }

pub data Bill {
  key paddle: Paddle,
  buyer: Buyer,
  lines: List<Line>,
  hammer: Usd,
  premium: Usd,
  tax: Usd,
}

pub fn Bill.total(self) -> Usd { @hammer + @premium + @tax }

// This is below zero if a sale was reopened after the buyer had paid for it.
pub fn Bill.balance(self) -> Usd { @total() - @buyer.paid }

pub fn Bill.is_blank(self) -> Bool { @lines.is_empty() and @buyer.paid == 0 }

pub data Statement {
  key id: SellerId,
  seller: Seller,
  lines: List<Line>,
  hammer: Usd,
  commission: Usd,
}

pub fn Statement.proceeds(self) -> Usd { @hammer - @commission }

pub data Totals { billed: Usd, proceeds: Usd, commissions: Usd, premiums: Usd, tax: Usd }

pub data Accounts { bills: List<Bill>, statements: List<Statement>, totals: Totals }

pub fn settle(auction: Auction) -> Accounts {
  // What the buyers are billed is what the sellers, the house and the tax office get, to the cent.
  claim result.totals.billed
    == result.totals.proceeds
      + result.totals.commissions
      + result.totals.premiums
      + result.totals.tax
  claim result.bills.sum(bill => bill.hammer) == charged(auction.lots.values())
  claim result.statements.sum(statement => statement.hammer) == charged(auction.lots.values())

  // Those totals are the sums of these bills and statements.
  claim result.totals.billed == result.bills.sum(bill => bill.total())
  claim result.totals.premiums == result.bills.sum(bill => bill.premium)
  claim result.totals.tax == result.bills.sum(bill => bill.tax)
  claim result.totals.proceeds == result.statements.sum(statement => statement.proceeds())
  claim result.totals.commissions == result.statements.sum(statement => statement.commission)

  // Each buyer has one bill, and each seller one statement.
  claim result.bills.map(bill => bill.paddle) == auction.buyers.keys()
  claim result.statements.map(statement => statement.id) == auction.sellers.keys()

  // Each fee is taken from the right amount, at the rate that applies to that person.
  claim every bill in result.bills {
    auction.buyers.get(bill.paddle) == bill.buyer and has_agreed_fees(bill, auction.terms)
  }

  claim every statement in result.statements {
    auction.sellers.get(statement.id) == statement.seller
      and is_share(statement.commission, statement.hammer, statement.seller.commission)
      and statement.proceeds() >= 0
  }

  // Each account has just its own items, and adds them up.
  claim every bill in result.bills {
    bill.lines == sold_lines(auction).filter(line => line.paddle() == bill.paddle)
      and bill.hammer == worth(bill.lines)
      and bill.total() == bill.hammer + bill.premium + bill.tax
  }

  claim every statement in result.statements {
    statement.lines == sold_lines(auction).filter(line => line.seller == statement.id)
      and statement.hammer == worth(statement.lines)
      and statement.proceeds() == statement.hammer - statement.commission
  }

  claim every statement in result.statements {
    statement.hammer == charged_for(auction.lots.values(), statement.id)
  }

  lines = sold_lines(auction)
  bills = bills_for(auction, lines)
  statements = statements_for(auction, lines)
  Accounts { bills, statements, totals: add_up(bills, statements) }
}

fn add_up(bills: [Bill], statements: [Statement]) -> Totals {
  claim if bills.sum(bill => bill.hammer) == statements.sum(statement => statement.hammer) {
    result.billed == result.proceeds + result.commissions + result.premiums + result.tax
  }

  Totals {
    billed: bills.sum(bill => bill.total()),
    proceeds: statements.sum(statement => statement.proceeds()),
    commissions: statements.sum(statement => statement.commission),
    premiums: bills.sum(bill => bill.premium),
    tax: bills.sum(bill => bill.tax),
  }
}

// What new terms would do to the bills that have money paid on them: how many totals would change,
// and by how much in all. `net` can be zero though `count` isn't.
pub data Repricing { count: Int, net: Usd }

pub fn repricing(auction: Auction, terms: Terms) -> Repricing {
  changes = settle(auction).bills
    .filter(bill => bill.buyer.paid != 0)
    .map(bill => bill_for(bill.paddle, bill.buyer, bill.lines, terms).total() - bill.total())
  Repricing { count: changes.count(change => change != 0), net: changes.sum() }
}

// Every item that's sold, in the catalog's order.
pub fn sold_lines(auction: Auction) -> List<Line> {
  claim worth(result) == charged(auction.lots.values())
  claim every line in result { is_charged(auction, line) }
  claim every id: SellerId {
    worth(result.filter(line => line.seller == id)) == charged_for(auction.lots.values(), id)
  }

  // Every charge has a line, and no item has two.
  claim every number, lot in auction.lots { lists_charges(result, number, lot) }
  claim result.all_distinct(line => (line.number, line.charge.item))

  var lines = List<Line>()
  numbers = auction.lots.keys()
  for at, number in numbers {
    invariant worth(lines) == charged(auction.lots.values()[..at])
    invariant every id: SellerId {
      worth(lines.filter(line => line.seller == id)) == charged_for(auction.lots.values()[..at], id)
    }

    invariant every line in lines { is_charged(auction, line) }
    invariant every done in numbers[..at] { lists_charges(lines, done, auction.lots[done]) }
    invariant every line in lines { numbers[..at].has(line.number) }
    invariant lines.all_distinct(line => (line.number, line.charge.item))

    lines.append(lines_of(number, auction.lots[number]))
  }

  lines.sort_by(line => (line.number, line.charge.item))
  lines
}

fn lines_of(number: LotNumber, lot: Lot) -> List<Line> {
  claim worth(result) == lot.charges.sum(charge => charge.win.price)
  claim lists_charges(result, number, lot)

  seller = lot.listing.seller
  lot.charges.map(charge => Line { number, seller, description: lot.describe(charge.item), charge })
}

fn bills_for(auction: Auction, sold: [Line]) -> List<Bill> {
  proved require every line in sold { auction.buyers.has(line.paddle()) }
  claim result.sum(bill => bill.hammer) == worth(sold)
  claim result.map(bill => bill.paddle) == auction.buyers.keys()
  claim every bill in result {
    bill.lines == sold.filter(line => line.paddle() == bill.paddle)
      and bill.hammer == worth(bill.lines)
  }

  claim every bill in result {
    auction.buyers.get(bill.paddle) == bill.buyer and has_agreed_fees(bill, auction.terms)
  }

  bills = auction.buyers.map((paddle, buyer) => bill_for(paddle, buyer, sold, auction.terms))
  proof shared_out(sold, bills, line => line.paddle(), bill => bill.paddle, bill => bill.hammer)
  bills
}

fn statements_for(auction: Auction, sold: [Line]) -> List<Statement> {
  proved require every line in sold { auction.sellers.has(line.seller) }
  claim result.sum(statement => statement.hammer) == worth(sold)

  statements = auction.sellers.map((id, seller) => statement_for(id, seller, sold))
  proof shared_out(sold, statements, line => line.seller, it => it.id, it => it.hammer)
  statements
}

// Each fee is rounded once, on the whole account, so that anyone can check it with a calculator.
fn bill_for(paddle: Paddle, buyer: Buyer, sold: [Line], terms: Terms) -> Bill {
  claim has_agreed_fees(result, terms)

  lines = sold.filter(line => line.paddle() == paddle)
  hammer = lines.sum(line => line.price())
  premium = share(hammer, terms.premium)
  tax: Usd = if buyer.is_tax_exempt { 0 } else { share(hammer + premium, terms.tax) }
  Bill { paddle, buyer, lines, hammer, premium, tax }
}

fn statement_for(id: SellerId, seller: Seller, sold: [Line]) -> Statement {
  // Selling something never leaves a seller in debt.
  claim result.proceeds() >= 0

  lines = sold.filter(line => line.seller == id)
  hammer = lines.sum(line => line.price())
  Statement { id, seller, lines, hammer, commission: share(hammer, seller.commission) }
}
