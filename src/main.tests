// Scenes run the real main on a simulated network, disk and clock.
import test_tabs { css, open_tab }
import server/scenarios { wait }
import ./account { join_by_form, sign_in_by_form }
import ./account { joined }  // so that stet eval has it

// Starts the server and runs a scene. Put any settings that the server needs here, as in "LIMIT=5".
pub fn play(scene: fn()) {
  settings: [Str] = [
    "ADMIN_EMAIL=admin@example.com",
    "ADMIN_PASSWORD=a-password",
    "SMTP={scenarios.mail_relay_address("smtp")}",
    "MAIL_FROM=app@example.com",
    "SITE_URL=https://app.example",
  ]

  scenarios.run(main, settings: settings, scene)
}

test "the example in README.md runs as shown" with scenarios, test_tabs {
  play(() => {
    (admin, researcher) = (open_tab("/"), open_tab("/", browser: "private"))
    sign_in_by_form(admin, "admin", "a-password")
    admin.click("Start with the usual topics and questions")
    join_by_form(researcher, "Ann")
    titles = ["First", "Second", "Third"]
    for title in titles {
      researcher.click("Ask for help")
      researcher.click("Stalled jobs")
      researcher.type("Title", title)
      researcher.type("What happened?", "It hangs.")
      researcher.click("Post")
      researcher.click("Threads")
    }

    wait(15s)
    for title in titles {
      admin.click(title)
      admin.type("Clarifying questions", "job ID")
      admin.press("enter")
      admin.click("Send reply")
      admin.click("Threads")
    }

    researcher.click("First")
    researcher.type("What is the job ID?", "48213")
    researcher.click("Send answers")
    for step in ["First", "Close thread", "What is the job ID? helped", "Close it"] {
      admin.click(step)
    }

    for step in ["Account menu", "Sign out"] { researcher.click(step) }
    join_by_form(researcher, "Bo")
    for step in ["Ask for help", "Stalled jobs"] { researcher.click(step) }
    expect researcher.texts(css(".answer-field label span")) == ["What is the job ID?"]
    researcher.click("Rounds")
    expect researcher.texts(css(".bars a"))[0] == "Stalled jobs"
    expect researcher.texts(css(".bars .figure")) == ["1.00", "–", "–", "–"]
    expect researcher.attribute(css(".bar span"), "aria-label") == "1 round: 1 thread"
  })
}
