// Where an expert writes an answer for the library, or revises one.
import drafts
import editing { Draft }
import router
import ../../src/answers { Writing }
import ../../src/parts
import ./layout { FormButtons, Shell }
import ./writing_fields { WritingFields }

view NewAnswerScreen() at "/answers/new" in Shell {
  live all_series = await Server.answers.series_to_write_for()
  live all_parts = await Server.parts.list()
  var draft = Draft<Writing>.blank()

  <title>"Write an answer"</title>
  <h1>"Write an answer"</h1>
  <form
    class="card long-form"
    edits={edit @draft}
    key={1}
    on.submit={
      id = await Server.answers.write(form)
      router.replace("/answers/{id}")
    }
  >
    <WritingFields all_series={@all_series} all_parts={@all_parts} writing={edit @draft}/>
    <drafts.Autosave name="answer"/>
    <FormButtons accept="Add to the library" on.cancel={router.push("/answers")}/>
  </form>
}

view RevisionScreen(id: Text) at "/answers/{id}/revise" in Shell {
  live all_series = await Server.answers.series_to_write_for()
  live all_parts = await Server.parts.list()
  live answer = await Server.answers.one(id)
  var draft = Draft.of(@answer.writing)

  <title>"Revise an answer"</title>
  <header>
    <hgroup>
      <h1>"Revise an answer"</h1>
      <p>
        "Members who were sent it will see the new wording, and whether it still fits their car. Changing only its part isn't a revision."
      </p>
    </hgroup>
  </header>
  <form
    class="card long-form"
    edits={edit @draft}
    key={id}
    on.submit={
      await Server.answers.revise(id, form)
      router.replace("/answers/{id}")
    }
  >
    <WritingFields
      answer_id={id}
      all_series={@all_series}
      all_parts={@all_parts}
      writing={edit @draft}
    />
    <FormButtons accept="Save" on.cancel={router.push("/answers/{id}")}/>
  </form>
}
