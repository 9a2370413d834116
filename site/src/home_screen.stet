// The first screen, which is the plan for a librarian, and their own group for a contact.
import router
import ../../src/home
import ../../src/stays { Movements }
import ./calendar { Calendar }
import ./layout { Shell }
import ./stay_list { StaysSection }
import ./visit_views { NextVisit, VisitsSection }

view HomeScreen() at "/" in Shell {
  live screen = await Server.home.screen()

  match @screen {
    :whole_plan => <GoToPlan/>
    :own_group(movements) => <OwnGroup movements={movements} key={movements.group_id}/>
    :no_group => <NoGroup/>
  }
}

view GoToPlan() {
  task go { router.replace("/plan") }
}

view OwnGroup(movements: Movements) {
  <header>
    <hgroup>
      <h1>{movements.group_name}</h1>
      <p>"Only your group's contacts and the librarians can see these dates."</p>
    </hgroup>
  </header>
  <NextVisit movements={movements}/>
  <div class="columns">
    <StaysSection movements={movements} heading="Where we'll be"/>
    <section><h2>"The next six weeks"</h2><Calendar movements={movements}/></section>
    <VisitsSection movements={movements}/>
  </div>
}

view NoGroup() {
  <div class="empty">
    <h1>"You don't speak for a group yet"</h1>
    <p>"Ask the librarian to add you to yours. You can then enter its dates here."</p>
  </div>
}
