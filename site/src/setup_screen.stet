// Where a coordinator describes the collaboration.
import ./institute_setup { InstituteSetup }
import ./layout { Shell }
import ../../src/institutes

view SetupScreen() at "/setup" in Shell {
  live all_institutes = await Server.institutes.list()

  <title>"Setup"</title>
  <header>
    <hgroup>
      <h1>"Setup"</h1>
      <p>"Who is in the collaboration, and what its control room needs."</p>
    </hgroup>
  </header>
  <InstituteSetup all={@all_institutes}/>
}
