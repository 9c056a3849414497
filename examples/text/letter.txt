Dear Zoë,

The new keyboard came on Tuesday, and I've been typing on it ever since.
It has only 42 keys, so numbers and symbols live on layers under my left thumb.
My friends all swear by different layouts. I'd rather measure my own writing
than argue about it, so this letter is going into the test.

Best wishes,
Sam
