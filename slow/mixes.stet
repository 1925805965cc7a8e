// Runs test/memory_mixes.stet for each budget and each company, with drawn tables and earlier
// edits. It takes about 20 minutes. README.md has the command that runs it.
import settings
import ../test/memory_mixes { Axes, Budget, Company, History, Mix }

fn main() {
  port = settings.port("PORT") else panic("PORT isn't set")
  for budget in Budget.all {
    for company in Company.all {
      history = History.all[Random.below(History.all.size)]
      axes = Axes.all[Random.below(Axes.all.size)]
      memory_mixes.run(port, Mix { budget, history, axes, company })
    }
  }
}
