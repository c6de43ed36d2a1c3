// Where a coordinator describes the collaboration.
import ../../src/account
import ../../src/institutes
import ../../src/posts
import ./institute_setup { InstituteSetup }
import ./layout { Shell }
import ./post_setup { PostSetup }

view SetupScreen() at "/setup" in Shell {
  live me = await Server.account.me()
  live all_institutes = await Server.institutes.list()
  live all_posts = await Server.posts.list()

  <title>"Setup"</title>
  <header>
    <hgroup>
      <h1>"Setup"</h1>
      <p>"Who is in the collaboration, and what its control room needs."</p>
    </hgroup>
  </header>
  <PostSetup all={@all_posts} today={@me.today}/>
  <InstituteSetup all={@all_institutes}/>
}
