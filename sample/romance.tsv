group	language	sounds
life	Italian	v i t a
life	Spanish	b i d a
life	Portuguese	v i d a
silk	Italian	s e t a
silk	Spanish	s e d a
silk	Portuguese	s e d a
meadow	Italian	p r a t o
meadow	Spanish	p r a d o
meadow	Portuguese	p r a d o
mute	Italian	m u t o
mute	Spanish	m u d o
mute	Portuguese	m u d o
side	Italian	l a t o
side	Spanish	l a d o
side	Portuguese	l a d o
song	Italian	k a n t o
song	Spanish	k a n t o
song	Portuguese	k a n t o
saint	Italian	s a n t o
saint	Spanish	s a n t o
saint	Portuguese	s a n t o
so much	Italian	t a n t o
so much	Spanish	t a n t o
so much	Portuguese	t a n t o
high	Italian	a l t o
high	Spanish	a l t o
high	Portuguese	a l t o
bull	Italian	t o r o
bull	Spanish	t o r o
bull	Portuguese	t o r o
coast	Italian	k o s t a
coast	Spanish	k o s t a
coast	Portuguese	k o s t a
field	Italian	k a m p o
field	Spanish	k a m p o
field	Portuguese	k a m p o
friend	Italian	a m i k o
friend	Spanish	a m i g o
friend	Portuguese	a m i g o
fig	Italian	f i k o
fig	Spanish	i g o
fig	Portuguese	f i g o
ant	Italian	f o r m i k a
ant	Spanish	o r m i g a
ant	Portuguese	f o r m i g a
smoke	Italian	f u m o
smoke	Spanish	u m o
smoke	Portuguese	f u m o
oven	Italian	f o r n o
oven	Spanish	o r n o
oven	Portuguese	f o r n o
dear	Italian	k a r o
dear	Spanish	k a r o
dear	Portuguese	k a r o
pure	Italian	p u r o
pure	Spanish	p u r o
pure	Portuguese	p u r o
pear	Italian	p e r a
pear	Spanish	p e r a
pear	Portuguese	p e r a
step	Italian	p a s o
step	Spanish	b a s o
step	Portuguese	p a s o
part	Italian	p a r t e
part	Spanish	p a r t e
part	Portuguese	p a r t e
fame	Italian	f a m a
fame	Spanish	f a m a
fame	Portuguese	f a m a
fleet	Italian	a r m a t a
fleet	Spanish	a r m a d a
fleet	Portuguese	a r m a d a
