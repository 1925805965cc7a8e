// Runs test/crowding.stet for each budget and each company, with drawn tables and earlier edits. It
// takes about 20 minutes. After `stet build`, run it in an empty folder, with the built program's
// path in PROGRAM and a free port in PORT.
import settings
import ../test/crowding { Axes, Budget, Company, History, Mix }

fn main() {
  port = settings.port("PORT") else panic("PORT isn't set")
  for budget in Budget.all {
    for company in Company.all {
      history = History.all[Random.below(History.all.size)]
      axes = Axes.all[Random.below(Axes.all.size)]
      crowding.run(port, Mix { budget, history, axes, company })
    }
  }
}
