// What's wrong with a piece of a grammar or of an option. The caller that knows which line or
// option it's from adds that, and fails with a Refusal or a BadOption.
pub data Mistake { message: Text }
