# Notes

## Open questions about the spec
- **What is a topic code?** The spec doesn't say. Here it's a whole number from 0 up, and names for
  topics are left to the analysts' codebook.
- **How are ties among leading topics ranked?** Here the lower code comes first.
- **Does a stretch include its last paragraph?** Here it does, and paragraphs are numbered from 1.

## Rules that must always hold
1. Every count and position equals the answer from a plain list of the codes.
2. The search for leading topics always opens the most populous remaining group first.
3. A kill never leaves one layer holding an edit that another lacks. Nor does a power cut or a
   failing disk.
4. An edit that was reported as done is never lost, and one that was refused changes nothing.
5. A query never scans its stretch, and an edit touches only a few pages in each layer.
6. A damaged page is reported, and is never turned into a wrong answer.
7. Commands that run at the same time act as if one ran after the other.
