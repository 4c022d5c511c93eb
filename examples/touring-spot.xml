<!-- The lamp that the show was programmed for. It mixes color with cyan, magenta and yellow flags. -->
<fixture name="Comet 700" channels="12">
  <control name="pan" channel="1" fine="2">
    <angle axis="pan" from="0" to="65535" start="-270" end="270"/>
  </control>
  <control name="tilt" channel="3" fine="4">
    <angle axis="tilt" from="0" to="65535" start="-135" end="135"/>
  </control>
  <control name="dimmer" channel="5">
    <brightness from="0" to="255" start="0" end="100"/>
  </control>
  <control name="shutter" channel="6">
    <closed from="0" to="31"/>
    <open from="32" to="63"/>
    <strobe from="64" to="160" start="1" end="25"/>
    <open from="161" to="255"/>
  </control>
  <control name="cyan" channel="7">
    <red from="0" to="255" start="100" end="0"/>
  </control>
  <control name="magenta" channel="8">
    <green from="0" to="255" start="100" end="0"/>
  </control>
  <control name="yellow" channel="9">
    <blue from="0" to="255" start="100" end="0"/>
  </control>
  <control name="gobo" channel="10">
    <open from="0" to="19"/>
    <effect name="leaves" from="20" to="39"/>
    <effect name="window" from="40" to="59"/>
    <effect name="waves" from="60" to="79"/>
  </control>
  <control name="frost" channel="11">
    <effect name="frost" from="0" to="255" start="0" end="100"/>
  </control>
  <control name="service" channel="12">
    <idle from="0" to="199"/>
    <reset from="200" to="255"/>
  </control>
</fixture>
