// What a coordinator sees until there's someone on the roster and a post to serve.
import icons { Icon }
import widgets/dialog
import ../../src/institutes
import ../../src/posts
import ../../src/roster
import ../../src/sample

pub view GettingStarted() {
  live all_posts = Server.posts.list()
  live all_institutes = Server.institutes.list()
  live everyone = Server.roster.list()

  if @all_posts is some(posts_added)
      and @all_institutes is some(institutes_added)
      and @everyone is some(people_added) {
    if posts_added.is_empty() or people_added.is_empty() {
      <div class="card stack getting-started">
        <h2>"Set up your collaboration"</h2>
        <ol>
          <Step href="/setup" is_done={not posts_added.is_empty()}>
            "Add the control room's posts"
          </Step>
          <Step href="/setup" is_done={not institutes_added.is_empty()}>
            "Add the member institutes"
          </Step>
          <Step href="/roster" is_done={not people_added.is_empty()}>
            "Put their people on the roster"
          </Step>
          <Step href="/accounts" is_done={false}>"Invite them, or let them in when they join"</Step>
        </ol>
        if posts_added.is_empty() and institutes_added.is_empty() { <SampleOffer/> }
      </div>
    }
  }
}

view Step(is_done: Bool, children: view(), ...a) {
  <li class.success={is_done}>
    if is_done {
      <Icon name={icons.circle_check}/><span class="sr-only">"Done: "</span>
    } else {
      <Icon name={icons.circle}/>
    }
    <a ...>children()</a>
  </li>
}

view SampleOffer() {
  fn load() {
    detail =
      "It can't be removed afterward, so use it only on a server that's for trying things out."
    if await dialog.confirm("Load a made-up collaboration?", detail: detail, accept: "Load it") {
      await Server.sample.load()
    }
  }

  <div class="row">
    <span class="muted">"Just looking?"</span>
    <button on.click={await load()}>"Load a sample collaboration"</button>
  </div>
}
