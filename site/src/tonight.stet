// Which evening it is. That follows the page's address, so links and the Back button work.
import router
import ./diary
import ./evenings { Evening, random_potluck }
import ./play

pub var evening = Evening.planned(1)
pub var night = Evening.planned(1).night()

task follow_address {
  restart on router.fragment()

  asked_for = Evening.parse(router.fragment()) else diary.first_unserved else random_potluck()

  // A new address starts this task again, and a potluck is too slow to make twice.
  if router.fragment() != asked_for.fragment() { return router.replace("#{asked_for.fragment()}") }

  @evening = asked_for
  @night = @evening.night()
  play.begin(@night.puzzle())

  // Pushing the present address shows the top of the page, and adds nothing to the history. The
  // router would undo a plain scroll after Back, and so would a dialog that hadn't yet gone.
  await next_draw()
  router.push("#{@evening.fragment()}")
}

// Back from another site can wake the page as it was, with a dish still apart or dinner served.
task wake_up {
  loop {
    await Window.wait_for(["pagehide"])
    await Window.wait_for(["pageshow"])
    play.begin(@night.puzzle())
  }
}

task record_dinner {
  run while play.game.is_won()

  diary.record(@evening, play.game.score())
}

pub fn go_to(other: Evening) { router.push("#{other.fragment()}") }

pub fn move_on() { go_to(@evening.next()) }
