Title: The Spare Key
Alias: VERA = Miss Lomax
Alias: OTTO = Uncle

// This draft has one slip, for the program to find: Tom speaks before he has come back on.

# Morning

[The hall of a seaside boarding house, out of season. A barometer, a gong, and a board of
hooks with one key missing.]

[Enter VERA with a ledger, and NELL with a bucket.]

VERA: Eleven rooms, and one guest, and he's my brother. Put the bucket under the worst of it, Nell.

NELL: Which is the worst of it, miss?

VERA: Whichever is loudest. We owe the butcher, the coal man and the piano tuner, and we sold the piano in March. If Uncle Otto could see what we have made of his house he would come back from the sea on purpose to leave again.

[Enter the POSTMAN, wet.]

POSTMAN: One for Miss Lomax, with a foreign stamp. It says he's coming Thursday.

VERA: You've read it?

POSTMAN: It's a postcard, miss. It reads itself. Seven years drowned, and his handwriting hasn't suffered at all.

VERA: Today is Thursday.

POSTMAN: It's been in the bag a while. [Exit]

TOM (offstage): Vera! There's no hot water!

VERA: There has been no hot water since Easter! Come down!

[Enter TOM, in a dressing gown.]

TOM: I was having such a good dream. We were solvent.

VERA: Otto is alive.

TOM: He can't be. We've spent the insurance.

VERA: You have spent the insurance. I spent the evening of his memorial service counting spoons. And he has the spare key, Tom. He went down with it in his waistcoat. He can walk in at that door whenever he pleases, and the first thing he'll ask for is his room.

TOM: I've let his room.

VERA: To whom?

TOM: To some hens. They belong to Mrs Pike. She pays in eggs, and she has never once been late.

VERA: Get them out. Get dressed first. No, get them out first, they won't mind how you look.

[Exeunt VERA and TOM. NELL moves the bucket an inch, and goes on mopping.]

# Afternoon

[Enter MRS PIKE, with a basket, followed by TOM.]

MRS PIKE: Evicted! Six Sussex hens of good character, put out on a landing. I have an agreement, young man. It's on the back of a seed packet, but it is signed.

TOM: It's only for a night or two. We have a relation coming back from the dead.

MRS PIKE: Not Otto? (She sits.) He asked me a question on the quay, the morning he sailed. I said I would think it over. Then he was lost with all hands, and I thought, well, that's one thing less to do. And now I suppose he'll be wanting an answer, and I've had seven years, and I haven't given it a minute.

TOM: What was the question?

MRS PIKE: There was a wind. I didn't catch it.

[Enter VERA.]

VERA: There's a man at the gate with a briefcase, looking at the roof. I think he's the Inspector, from the insurance.

TOM: I'm not here. I have never been here. [Exit]

[Enter the INSPECTOR.]

INSPECTOR: Miss Lomax? Mutual Marine. Merely a formality. Every seven years we call on the bereaved to make sure that they still are. You would be surprised how often the sea gives one back. We had a man in Whitby who was drowned four times, and each time he came home he had put on weight.

VERA: We are as bereaved as ever.

MRS PIKE: More so, if anything.

INSPECTOR: Then I need only a signature, from you and from your brother Tom. Is he at home?

VERA: He's abroad.

TOM: Very far abroad.

INSPECTOR: What was that?

MRS PIKE: A hen.

INSPECTOR: I should like to see this hen.

VERA: Of course. It's upstairs, with the others. Mind the fourth step, it isn't there.

[Exeunt all but NELL.]

# Night

[The same, by one lamp. NELL is still mopping. Enter VERA and TOM.]

TOM: Has he gone?

VERA: The Inspector has gone, with a dozen eggs and his suspicions. He'll be back at nine with a constable. I've been through the ledger twice, and if we sell the gong, the barometer and the beds, we can pay back enough to be sent to a better class of prison.

TOM: Otto might not come. He was always unreliable. He couldn't even stay drowned.

VERA: I used to leave the lamp on for him, you know. The whole first winter. I'd lie awake and listen for that key, and think that I would give the house and everything in it to hear it turn. And now I'm standing in the dark, hoping that he's missed his train. What sort of a person does that make me?

TOM: A hotelier.

OTTO (offstage): Who has changed this lock?

[NELL opens the door. Enter OTTO, with a sea chest.]

OTTO: Seven years I kept that key. I dug a well with it. I opened coconuts. On the bad nights I took it out and told it about the wallpaper. And it doesn't fit.

VERA: Oh, Uncle. We've spent your death.

OTTO: Did it fetch much?

TOM: Four hundred pounds.

OTTO: I'd have hoped for five. Well, there are nine hundred in the chest, in pearls, so we can afford to have me alive. Is Mrs Pike still next door? I asked her something once.

VERA: She's been thinking of nothing else. What was it?

OTTO: Whether she'd mind my hens.

[Exeunt all but NELL. She takes a key from her apron, and hangs it on the empty hook.]

NELL: Nobody ever asks me.

[Exit]
