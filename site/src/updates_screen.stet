// What has happened to a person's own laundry.
import widgets/relative_time { RelativeTime }
import ../../src/account
import ../../src/notices
import ./layout { Shell }

view UpdatesScreen() at "/updates" in Shell {
  live mine = await Server.notices.mine()
  live me = await Server.account.me()

  <title>"Updates"</title>
  <header>
    <h1>"Updates"</h1>
    <label>
      <input
        type="checkbox"
        role="switch"
        checked={@me.wants_mail}
        on.change={await Server.account.set_wants_mail(checked)}
      />
      "Email these to me"
    </label>
  </header>
  if @mine.is_empty() {
    <p class="empty">"You'll be told here when your load finishes, or if someone moves it."</p>
  }
  <ul class="list">
    for notice in @mine {
      <li>
        <div>
          <p>{notice.text}</p>
          <small><RelativeTime at={notice.at} is_past={true}/></small>
        </div>
      </li>
    }
  </ul>
}
