// Which evening it is. That follows the page's address, so links and the Back button work.
import router
import ./diary
import ./evenings { Evening }
import ./play

pub var evening = Evening.planned(1)
pub var night = Evening.planned(1).night()

task follow_address {
  restart on router.fragment()

  @evening = Evening.parse(router.fragment()) else diary.first_unserved
  router.replace("#{@evening.fragment()}")
  @night = @evening.night()
  play.begin(@night.puzzle())
}

task record_dinner {
  run while play.game.is_won()

  diary.record(@evening, play.game.openings())
}

pub fn go_to(other: Evening) { router.push("#{other.fragment()}") }

pub fn move_on() { go_to(@evening.next()) }
