// The screen with the questions for each supplier.
import browser
import icons { Icon }
import widgets/toasts
import ../parts/answer_menu { AnswerMenu }
import ../queue/cursor
import ../rules/desk { Offer }
import ../rules/questions { Letter, Question, Topic }
import ../rules/terms { Term }
import ../state
import ../teach/teaching

pub live letters = questions.letters(state.reviews)

action copy_letter(letter: Letter) {
  skip if running

  if await Clipboard.write(letter.message()) {
    toasts.show("Copied the message for {letter.supplier}.", kind: :success)
  } else {
    toasts.show("This browser wouldn't copy it. Download it instead.", kind: :error)
  }
}

fn record_answer(offer: Offer, term: Term) {
  state.change(desk => desk.answer(offer.id, term))
  is_back = cursor.waiting.any(review => review.offer.id == offer.id)
  toasts.show(
    "Recorded: {term.label}.{if is_back { " The offer is back in the queue." } else { "" }}"
  )
}

pub view Letters() {
  <section class="screen">
    <header>
      <hgroup>
        <h2>"Questions for suppliers"</h2>
        <p>
          "Send each supplier their message. As answers settle an offer, it returns to the queue."
        </p>
      </hgroup>
    </header>
    if @letters.is_empty() {
      <p class="empty">
        "There's nothing to ask. Mark an offer Unclear, and its questions appear here."
      </p>
    }
    for letter in @letters { <LetterCard letter={letter}/> }
  </section>
}

view LetterCard(letter: Letter) {
  supplier = letter.supplier

  <article class="sheet">
    <header>
      <h3>
        "{supplier} " <small>{letter.question_count().with_noun("question", "questions")}</small>
      </h3>
      <button aria-label="Copy the message for {supplier}" on.click={copy_letter(letter)}>
        <Icon name={icons.copy_icon}/>"Copy the message"
      </button>
      <button
        class="icon"
        aria-label="Download the message for {supplier}"
        data-tip="Download"
        on.click={Files.download(File([letter.message()], "Questions for {supplier}.txt"))}
      >
        <Icon name={icons.download}/>
      </button>
    </header>
    for topic in letter.topics key topic.offer.id { <TopicRow topic={topic}/> }
  </article>
}

view TopicRow(topic: Topic) {
  offer = topic.offer

  <div class="topic">
    <p>
      <button class="link" on.click={cursor.open(offer.id)}><code>{offer.text}</code></button>
      <small>"{offer.hotel} {offer.code}"</small>
    </p>
    <ul>
      for at, question in topic.questions key at {
        <li>
          <span class="question">{question.text}</span><Settle offer={offer} question={question}/>
        </li>
      }
    </ul>
  </div>
}

view Settle(offer: Offer, question: Question) {
  match question.remedy {
    :lesson(position) => {
      <button class="small" on.click={teaching.begin(offer, position)}>"Teach it"</button>
    }
    :answer(aspect) => <AnswerMenu
      aspect={aspect}
      about={offer.text}
      on.answer={record_answer(offer, value)}
    />
    :verdict => <button class="small" on.click={cursor.open(offer.id)}>"Review it again"</button>
  }
}
