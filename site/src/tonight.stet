// Which evening it is. That follows the page's address, so links and the Back button work.
import router
import ./evenings { Evening }
import ./play

pub var evening = Evening.planned(1)
pub var night = Evening.planned(1).night()

task follow_address {
  restart on router.fragment()

  @evening = Evening.parse(router.fragment()) else :planned(1)
  @night = @evening.night()
  play.begin(@night.puzzle())
}
