/* The page's layouts. A stylesheet says which of them a rule is for, as in `@variant sideways { … }`,
   and the build turns that into the media query given here.

   Layout       The fridge has
   wide         the notices to its left, and the cookbook to its right
   two columns  the notices above it, and the cookbook to its right
   narrow       everything else above or below it, in one column
   tiny         the same, with smaller words, and the log straight below the buttons
   sideways     the window's whole height, and everything else scrolls to its right

                       Width, in rem
   Height       under 34    34 to 47    47 to 67       67 and up
   45 and up    narrow      narrow      two columns    wide
   36 to 45     tiny        tiny        sideways       wide
   under 36     tiny        sideways    sideways       sideways

   They build on each other, so write their rules in the order of the list. Plain rules are for wide,
   and those for `compact` make that into two columns. Those for narrow also hold in tiny. The rules
   of both also hold in a sideways window that's under 47rem wide, which needs their smaller words. */

/* Plain CSS can't name a media query. This turns on Tailwind's variants, with none of its styles. */
@import "tailwindcss/theme";
@theme { --*: initial; }

/* Every layout but wide. */
@custom-variant compact (@media (width < 67rem) or (height < 36rem));
@custom-variant narrow (@media (width < 47rem));
@custom-variant tiny (@media (width < 47rem) and (height < 45rem));
@custom-variant sideways (@media ((width >= 34rem) and (height < 36rem)) or ((47rem <= width < 67rem) and (height < 45rem)));

/* This is for a rule that the other layouts mustn't inherit. */
@custom-variant wide (@media (width >= 67rem) and (height >= 36rem));

/* The layouts that have no height to spare. */
@custom-variant short {
  @variant tiny { @slot; }
  @variant sideways { @slot; }
}

/* The layouts where the cookbook is a scroll away, and not beside the fridge. */
@custom-variant cookbook-below {
  @variant narrow { @slot; }
  @variant sideways { @slot; }
}
