// A contact's list of everyone who has joined for their company.
import avatar { Avatar }
import ../../src/colleagues
import ./layout { Shell }

view ColleaguesScreen() at "/colleagues" in Shell {
  live joined = await Server.colleagues.list()

  <title>"Colleagues"</title>
  <hgroup>
    <h1>"Colleagues"</h1>
    <p>"These addresses have joined for your company. Tell the buyer if you don't know one."</p>
  </hgroup>
  if @joined.is_empty() {
    <p class="empty">"Only a supplier's contacts have colleagues here."</p>
    return
  }
  <div class="card short">
    <ul class="list">
      for colleague in @joined {
        <li class="person">
          <Avatar name={colleague.email}/>
          <div>{colleague.email}</div>
          if colleague.is_disabled { <span class="badge danger">"Disabled"</span> }
        </li>
      }
    </ul>
  </div>
}
