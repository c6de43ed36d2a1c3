// No post, person or short name is added twice, whatever unseen characters come with it.
import calls { Edit }
import server/scenarios { TestClient }
import ./cast { Equals }
import ./institutes { InstituteDetails, add_institute }
import ./main { play }
import ./posts { PostDetails, add_post }
import ./roster { PersonDetails, add_person }

with scenarios

const unseen: List<Text> = ["\u{fffc}", "\u{2800}", "\u{fff9}", "\u{1d159}"]

test "an invisible character before or after a name doesn't make it a new one" {
  play(() => {
    Equals { admin, bern, .. } = Equals()
    trap = add_post(admin, "Trap", 8, 4)
    for it in unseen {
      for (before, after) in [(it[..], ""), ("", it[..])] {
        expect add_post(admin, "{before}Leader{after}", 10, 5) fails e
          and e.message == "There's already a post with that name."
        expect add_person(admin, "{before}Ann{after}", bern) fails e
          and e.message.contains("is already on the roster")
        expect add_institute(admin, "{before}Oslo{after}") fails e
          and e.message == "University of Oslo already has that short name."
        renaming =
          Edit.of(PostDetails { name: "Trap" }, PostDetails { name: "{before}Leader{after}" })
        expect admin.send(Server.posts.update(trap, renaming)) fails e
          and e.message == "There's already a post with that name."
      }
    }

    _ = (add_person(admin, "Änn", bern), add_person(admin, "Ann Lee", bern))
    expect add_person(admin, "Ann\u{2800}Lee", bern) fails e
      and e.message.contains("is already on the roster")
  })
}

test "an invisible character alone isn't a name" {
  play(() => {
    Equals { admin, bern, .. } = Equals()
    refusal = "Enter a name that has a letter or a digit."
    for it in unseen {
      expect add_post(admin, it, 10, 5) fails e and e.message == refusal
      expect add_person(admin, it, bern) fails e and e.message == refusal
      for details in [
        InstituteDetails { name: "University of Rome", short_name: it },
        InstituteDetails { name: it, short_name: "Rome" },
      ] {
        expect admin.send(Server.institutes.add(details)) fails e and e.message == refusal
      }
    }
  })
}
