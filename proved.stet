// Proves the rules that span several calls, whatever calls the driver gets and whenever the card
// swaps. It calls the real driver on a model of the card, which is all that it assumes.
//
// It follows one driver. Between that one's calls, others may stop the card or load anything at
// all. It could be any of them, so what it's proved never to do, none of them does.
//
// Each proof keeps a history of what the researcher has asked for and been told, whatever the
// driver's own record says. It has only what that proof needs.

import ./card { Bank, Card, Length, Reading, RowCount, RowIndex, Sample, Status }
import ./handover { all_recover }
import ./pairs { PairLog, Run, Span }
import ./rig { Request, Rig }
import ./sequencer { Driver, PairCount, Plan, Poll }
import ./stage { Stage }

// The model, and the two proofs that use it. Stet looks for a library's proofs by this file's name.
part proofs/model_card, proofs/tally, proofs/safety, proofs/effects, proofs/runs
