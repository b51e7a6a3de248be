// What's wrong with something that was typed, imported or opened, in a sentence for whoever did it.
pub data Mistake { text: Text }
