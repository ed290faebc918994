// Settles floods of many sizes, to show how each company's burden grows.
import ./contracts { CompanyId }
import ./market { Company, Market }
import ./money { Cents }
import ./settlement { settle }
import ./solvency { shortfall }

// A flood is sampled at each end of this many equal parts of the range.
const intervals = 100

pub data Sample { flood: Cents, kept: Int, fell_back: Int }

pub data Curve {
  company: Company,
  samples: List<Sample>,
  // The first of the sampled floods that leaves the company with more than its capital.
  breaking_flood: Cents?,
}

pub fn sweep(market: Market, largest: Cents, failed: [CompanyId]) -> List<Curve> {
  settlements =
    List.filled_by(intervals + 1, at => settle(market, largest * at / intervals, failed))
  market.companies.map(company => Curve {
    company,
    samples: settlements.map(it => Sample {
      flood: it.flood,
      kept: it.kept(company.id),
      fell_back: it.fell_back(company.id),
    }),
    breaking_flood: settlements.first_where(it => shortfall(company, it) > 0)?.flood,
  })
}

pub fn Curve.peak(self) -> Int { @samples.map(it => it.kept).max() else 0 }
