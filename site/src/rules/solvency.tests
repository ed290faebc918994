import ../examples { Example }
import ./money { million }
import ./settlement { settle }

test "in every example, a larger flood never takes a name off a weak link" {
  market = each(Example.all).checked().market
  for company in market.companies.filter(it => it.id != 0) {
    var named = List<Company>()
    for tens in 0..=200 {
      flood = tens * 10 * million
      now = victims(market, settle(market, flood, [company.id]), settle(market, flood, []))
      expect named.all(it => now.has(it))
      named = now
    }
  }
}
