// What a newcomer to the page needs: how to begin, and how the index is made.
import ../screens

pub view GettingStarted() {
  <section class="sheet start">
    <h2>"No prices yet"</h2>
    <ol>
      <li>"Add the sellers that you'll visit for each product. Two or three each is plenty."</li>
      <li>"Log what each one asks for a heap, a bowl or a tin, and weigh one when you can."</li>
      <li>"Come back next week. The index starts at 100, and moves from the second round."</li>
    </ol>
    <button on.click={screens.show(:round)}>"Go to the round"</button>
  </section>
}

pub view Method() {
  <section class="method" aria-label="How the index is made">
    <div>
      <h2>"Like with like"</h2>
      <p>
        "Each seller is compared only with their own last price, by weight, or with their last in a measure that they go back to. Those changes are averaged for each product, and the products by their shares of the basket. So a dearer newcomer moves nothing."
      </p>
    </div>
    <div>
      <h2>"Gaps are filled, and marked"</h2>
      <p>
        "A missing price is never zero. It moves with the product's other sellers, or with the basket if there are none, and is put right when a real price returns."
      </p>
    </div>
    <div>
      <h2>"A weighing stays with its measure"</h2>
      <p>
        "A heap of tomatoes says nothing about a bowl of them, or a heap of onions. Sellers of the same heap borrow its weight until their own is weighed."
      </p>
    </div>
  </section>
}
