// Where a librarian describes the book.
import editing { Draft }
import router
import ../../src/account
import ../../src/book
import ./layout { Field }
import ./shell { Shell }

view BookScreen() at "/book" in Shell {
  live saved = await Server.book.details()
  live is_librarian = await Server.account.is_librarian()
  var draft = Draft.of(@saved)

  <title>"The book"</title>
  <h1>"The book"</h1>
  if not @is_librarian {
    <p>"Only a librarian can change the book's details."</p>
    return
  }
  <form
    class="card slim"
    edits={edit @draft}
    key={1}
    on.submit={
      await Server.book.describe(form)
      router.push("/")
    }
  >
    <Field label="Title" value={edit @draft.title} required/>
    <Field label="Author" value={edit @draft.author} required/>
    <Field label="Number of chapters" inputmode="numeric" value={edit @draft.chapters} required/>
    <footer><button class="primary">"Save"</button></footer>
  </form>
}
